// The first puzzle is a hexagon that's cut from B to D, E and F. These are its inner rows:
//
//     1   4   1   2   2   2
//       3   3   1   3   3
//     2   2   2   1   4   1
import test_tabs { css, open_tab, wait }
import ./play { advice, bead, fill, frill }

with test_tabs

const opening = ".4.2.2" + ".3..3" + "2.2.4."

test "the first frill shows its givens twice, between rows of ones" {
  tab = open_tab("/")
  expect frill(tab) == opening
  expect tab.count(css(".border", text: "1")) == 10
  expect tab.count(css(".cell.given")) == 8
  expect tab.texts(css(".chord")).join(" ") == "BF BD DF CF BE CF DF BF BD"
}

test "a number goes in its bead and the twin, and a diamond that holds takes on color" {
  tab = open_tab("/")
  expect tab.count(css(".tile.holds")) == 0
  fill(tab, "BD=1")
  expect frill(tab) == ".412.2" + ".3..3" + "2.2.41"
  expect tab.count(css(".tile.holds")) == 2  // 4 × 1 = 1 × 3 + 1, and its mirror image.
  expect tab.texts(css(".twin")) == ["1"]
}

test "a wrong number marks the diamonds that it spoils, until it's erased" {
  tab = open_tab("/")
  fill(tab, "BD=2")

  // 4 × 2 isn't 1 × 3 + 1, which shows twice, and 3 doesn't divide 2 × 2 + 1.
  expect tab.count(css(".tile.wrong")) == 3 and advice(tab).starts_with("The rule can’t hold")
  tab.click("Erase")
  expect frill(tab) == opening and tab.count(css(".tile.wrong")) == 0
}

test "Erase needs a chosen bead, and the Delete key erases as one step" {
  tab = open_tab("/?slug=apricot-1")
  tab.click("Erase")
  expect advice(tab) == "Choose a bead on the frill first."
  fill(tab, "CF=3")
  tab.press("delete")
  expect tab.texts(bead("CF")) == [""]
  tab.click("Undo")
  expect tab.texts(bead("CF")) == ["3"]
}

test "the keypad types too, and a slow second digit replaces the first on a small frill" {
  tab = open_tab("/")
  tab.click(bead("CF"))
  tab.click(css(".keypad button", text: "2"))
  wait(3s)
  tab.click(css(".keypad button", text: "3"))
  expect frill(tab) == ".4.2.2" + "33.33" + "2.2.4."
}

test "two digits make one number and one step, even if the first is refused" {
  tab = open_tab("/?slug=empress-2")
  fill(tab, "AD=12")
  expect tab.texts(bead("AD")) == ["12"] and tab.count(css(".polygon .cut")) == 0
  tab.click("Undo")
  expect tab.texts(bead("AD")) == [""] and tab.is_disabled("Undo")

  fill(tab, "BE=1 AD=1")
  expect advice(tab).ends_with("cross the cut BE. For 10 or more, just type the second digit.")
  tab.press("0")
  expect tab.texts(bead("AD")) == ["10"]
  tab.press("7")
  expect tab.texts(bead("AD")) == ["7"]
  tab.click("Undo")
  tab.click("Undo")
  expect tab.texts(bead("AD")) == [""] and tab.texts(bead("BE")) == ["1"]
}

test "typing a two-digit number over itself leaves nothing to redo" {
  tab = open_tab("/?slug=empress-2")
  fill(tab, "AD=12 AD=12")
  tab.press("control+y")
  expect tab.texts(bead("AD")) == ["12"] and tab.count(css(".polygon .cut")) == 0
}

test "moves that aren't allowed change nothing, and say why" {
  tab = open_tab("/")
  tab.press("3")
  expect advice(tab) == "Choose a bead on the frill first."
  fill(tab, "AC=3")
  expect advice(tab) == "AC is a given, so it stays as it is."
  fill(tab, "BD=0")
  expect advice(tab) == "Every number in a frill is at least 1."
  expect frill(tab) == opening and tab.is_disabled("Undo")

  fill(tab, "BD=1 CF=1")
  wait(3s)
  expect advice(tab) == "A 1 in CF is a cut, and it would cross the cut BD."
  expect tab.texts(bead("CF")) == [""]
}

test "the arrow keys move the selection and the focus" {
  tab = open_tab("/")
  for (key, name) in [
    ("down", "FB"), ("left", "FB"), ("right", "AC"), ("down", "AD"), ("up", "AC"),
  ] {
    tab.press(key)
    expect tab.is_focused(bead(name)) and tab.attribute(bead(name), "aria-pressed") == "true"
  }

  tab.press("escape")
  expect tab.count(css(".cell[aria-pressed=true]")) == 0
}

test "the left arrow goes back by one bead" {
  tab = open_tab("/")
  tab.click(bead("CE"))
  tab.press("left")
  expect tab.is_focused(bead("BD"))
}

test "beads say what they hold, and Tab stops at just one of them" {
  tab = open_tab("/")
  expect tab.attribute(css(".cell[tabindex='0']"), "aria-label") == "FB, blank"
  expect tab.attribute(bead("AC"), "aria-label") == "AC, given 4"
  fill(tab, "CF=3")
  expect tab.attribute(css(".cell[tabindex='0']"), "aria-label") == "CF, 3"
}

test "a held digit types once, and a digit with Control is left to the browser" {
  tab = open_tab("/?slug=empress-2")
  tab.click(bead("AD"))
  tab.key_down("2")
  tab.key_repeat("2")
  tab.key_up("2")
  tab.press("control+3")
  expect tab.texts(bead("AD")) == ["2"]
}

test "moves can be undone and redone, and so can starting over" {
  tab = open_tab("/")
  fill(tab, "BD=1 CF=3")
  both = frill(tab)
  tab.click("Undo")
  expect frill(tab) == ".412.2" + ".3..3" + "2.2.41"
  tab.press("control+shift+z")
  expect frill(tab) == both and tab.is_disabled("Redo")
  tab.click("Undo")
  tab.press("control+y")
  expect frill(tab) == both
  tab.click("Start over")
  expect frill(tab) == opening
  tab.press("control+z")
  expect frill(tab) == both
}

test "the diamonds round the chosen bead are written out as sums" {
  tab = open_tab("/")
  expect tab.texts(css(".lens .sum")) == ["Left × Right = Top × Bottom + 1"]
  tab.click(bead("BE"))
  expect tab.texts(css(".lens .sum"))
    == ["3×? = BD×2+1", "BD×2 = 1×?+1", "2×BF = ?×1+1", "?×CF = 2×BF+1"]

  fill(tab, "BD=2")
  expect tab.texts(css(".lens .sum")) == ["4×2 ≠ 1×3+1", "3×BE ≠ 2×2+1", "2×2 = 1×BE+1"]
  expect tab.texts(css(".lens .ready .sum")) == ["2×2 = 1×BE+1"]
}

test "the help gives the rule and the keys" {
  tab = open_tab("/")
  tab.click("How to play")
  expect tab.is_visible("left × right is one more than top × bottom")
  expect tab.is_visible("Show a hint, or follow it")
  tab.click("Close")
  expect tab.count(css("dialog")) == 0
}

test "random play never breaks the page" {
  set_time_limit(120s)
  open_tab("/?slug={each("apricot", "ghost")}-1").run_random_steps(40)
}
