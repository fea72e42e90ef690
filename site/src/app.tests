// Writing, erasing and undoing numbers, on the page.
//
// The first puzzle, apricot-1, is a hexagon that's cut from B to D, E and F. Its inner rows are:
//
//     1   4   1   2   2   2
//       3   3   1   3   3
//     2   2   2   1   4   1
import test_tabs { css, open_tab, wait }
import ./page_helpers { advice, bead, fill, frill }

with test_tabs

const opening = ".4.2.2" + ".3..3" + "2.2.4."

test "the first frill shows its givens twice, between rows of ones" {
  tab = open_tab("/")
  expect frill(tab) == opening
  expect tab.count(css(".border", text: "1")) == 10
  expect tab.count(css(".cell.given")) == 8
  expect tab.texts(css(".chord")).join(" ") == "BF BD DF CF BE CF DF BF BD"
}

test "a number goes in its bead and the twin, and a diamond that holds takes on color" {
  tab = open_tab("/")
  expect tab.count(css(".tile.holds")) == 0
  fill(tab, "BD=1")
  expect frill(tab) == ".412.2" + ".3..3" + "2.2.41"
  expect tab.count(css(".tile.holds")) == 2  // 4 × 1 = 1 × 3 + 1, and its mirror image.
  expect tab.texts(css(".twin")) == ["1"]
}

test "a wrong number marks the diamonds that it spoils, until it's erased" {
  tab = open_tab("/")
  fill(tab, "BD=2")

  // 4 × 2 isn't 1 × 3 + 1, which shows twice, and 3 doesn't divide 2 × 2 + 1.
  expect tab.count(css(".tile.wrong")) == 3 and advice(tab).starts_with("The rule can’t hold")
  tab.click("Erase")
  expect frill(tab) == opening and tab.count(css(".tile.wrong")) == 0
}

test "Erase needs a chosen bead, and the Delete key erases as one step" {
  tab = open_tab("/?slug=apricot-1")
  tab.click("Erase")
  expect advice(tab) == "Choose a bead on the frill first."
  fill(tab, "CF=3")
  tab.press("delete")
  expect tab.texts(bead("CF")) == [""]
  tab.click("Undo")
  expect tab.texts(bead("CF")) == ["3"]
}

test "moves that aren't allowed change nothing, and say why" {
  tab = open_tab("/")
  tab.press("3")
  expect advice(tab) == "Choose a bead on the frill first."
  fill(tab, "AC=3")
  expect advice(tab) == "AC is a given, so it stays as it is."
  fill(tab, "BD=0")
  expect advice(tab) == "Every number in a frill is at least 1."
  expect frill(tab) == opening and tab.is_disabled("Undo")

  fill(tab, "BD=1 CF=1")
  wait(3s)
  expect advice(tab) == "A 1 in CF is a cut, and it would cross the cut BD."
  expect tab.texts(bead("CF")) == [""]
}

test "beads say what they hold, and Tab stops at just one of them" {
  tab = open_tab("/")
  expect tab.attribute(css(".cell[tabindex='0']"), "aria-label") == "FB, blank"
  expect tab.attribute(bead("AC"), "aria-label") == "AC, given 4"
  fill(tab, "CF=3")
  expect tab.attribute(css(".cell[tabindex='0']"), "aria-label") == "CF, 3"
}

test "moves can be undone and redone, and so can starting over" {
  tab = open_tab("/")
  fill(tab, "BD=1 CF=3")
  both = frill(tab)
  tab.click("Undo")
  expect frill(tab) == ".412.2" + ".3..3" + "2.2.41"
  tab.press("control+shift+z")
  expect frill(tab) == both and tab.is_disabled("Redo")
  tab.click("Undo")
  tab.press("control+y")
  expect frill(tab) == both
  tab.click("Start over")
  expect frill(tab) == opening
  tab.press("control+z")
  expect frill(tab) == both
}

test "the diamonds round the chosen bead are written out as sums" {
  tab = open_tab("/")
  expect tab.texts(css(".lens .sum")) == ["Left × Right = Top × Bottom + 1"]
  tab.click(bead("BE"))
  expect tab.texts(css(".lens .sum"))
    == ["3×? = BD×2+1", "BD×2 = 1×?+1", "2×BF = ?×1+1", "?×CF = 2×BF+1"]

  fill(tab, "BD=2")
  expect tab.texts(css(".lens .sum")) == ["4×2 ≠ 1×3+1", "3×BE ≠ 2×2+1", "2×2 = 1×BE+1"]
  expect tab.texts(css(".lens .ready .sum")) == ["2×2 = 1×BE+1"]
}

test "random play never breaks the page" {
  set_time_limit(120s)
  open_tab("/?slug={each("apricot", "ghost")}-1").run_random_steps(40)
}
