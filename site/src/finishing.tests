// Finishing a puzzle, on the page. Most of these play apricot-1.
import test_tabs { css, open_tab, wait }
import ./page_helpers { advice, corner, cut, cuts, fill, finish_apricot, found, frill }

with test_tabs

const answer = "141222" + "33133" + "222141"

test "README.md's first game goes as it says" {
  tab = open_tab("/?slug=apricot-1")
  expect tab.texts(css(".name")) == ["Apricot Ruffle"]
  expect frill(tab) == ".4.2.2" + ".3..3" + "2.2.4."
  tab.click("Hint")
  expect advice(tab) == "In the outlined diamond, 4 × BD = 1 × 3 + 1. So what is BD?"

  tab.press("1")
  expect tab.count(css(".tile.holds")) == 2 and cuts(tab) == ["BD"]

  cut(tab, "BE BF")
  expect frill(tab) == "141222" + ".31.3" + "222141" and tab.count(css(".triangle")) == 4
  expect advice(tab).starts_with("You’ve uncovered the polygon!")

  fill(tab, "CF=3")
  expect advice(tab).starts_with("Every diamond holds, and the Apricot Ruffle is in full color!")
  expect frill(tab) == answer and found(tab) == "1/16" and tab.is_visible("Next slug")
}

test "the frill alone finishes a puzzle, and then it can't be spoiled" {
  tab = open_tab("/")
  fill(tab, "BD=1 BE=1 BF=1 CF=4")
  expect not advice(tab).starts_with("Every diamond holds")
  wait(3s)
  tab.press("3")
  expect advice(tab).starts_with("Every diamond holds, and the Apricot Ruffle")
  expect tab.count(css(".tile.holds")) == 14 and tab.count(css(".triangle")) == 4

  fill(tab, "CF=4")
  tab.press("backspace")
  cut(tab, "BE")
  expect frill(tab) == answer and tab.is_disabled("Hint")
}

test "the polygon alone finishes a puzzle" {
  tab = open_tab("/")
  cut(tab, "BD BE")
  expect not tab.is_visible("Let it ripple")
  cut(tab, "BF")
  tab.click("Let it ripple")
  expect frill(tab) == answer and advice(tab).starts_with("Every diamond holds")
  tab.click("Undo")
  expect frill(tab) == "141222" + ".31.3" + "222141"
}

test "a polygon that's sliced the wrong way doesn't ripple" {
  tab = open_tab("/")
  cut(tab, "BF CF DF")
  expect cuts(tab).size == 3 and not tab.is_visible("Let it ripple")
  expect tab.count(css(".advice.warning")) == 1
}

test "a wrong slicing is pointed out even when no diamond shows it yet" {
  tab = open_tab("/?slug=aurora-1")
  cut(tab, "BI CI DI EG EI GI")
  expect advice(tab).starts_with("The polygon is all triangles, but no frill")
}

test "a finished polygon counts out the numbers from a corner" {
  tab = open_tab("/")
  finish_apricot(tab)
  expect tab.texts(css(".knob")) == ["1", "4", "1", "2", "2", "2"]
  tab.click(corner("A"))
  expect tab.texts(css(".knob")) == ["0", "1", "4", "3", "2", "1"]
  expect advice(tab).starts_with("Put 0 at A, and 1 at each corner that’s joined to it.")
  expect tab.attribute(corner("C"), "aria-label") == "Corner C, counts 4 from A"
  expect tab.texts(css(".cell.linked")) == ["4", "2", "3", "3", "2", "4"]
  tab.click(corner("D"))
  expect tab.texts(css(".knob")) == ["3", "1", "1", "0", "1", "2"]
}
