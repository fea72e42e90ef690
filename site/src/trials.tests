// Trials, on the page.
import test_tabs { css, open_tab, role }
import ./page_helpers {
  advice, bead, beads, chords, corner, cut, fill, found, frill, open_guide, try_in,
}

with test_tabs

test "Try needs a blank bead, and opens one trial at a time" {
  tab = open_tab("/?slug=ember-4")
  tab.click("Try")
  expect advice(tab) == "Choose a blank bead to try a number in."

  // These are a given, the player's own number and a corner's count.
  fill(tab, "CE=5 AD=1 BD=1")
  for name in ["BE", "CE", "AC"] {
    tab.click(bead(name))
    tab.press("t")
    expect advice(tab) == "Choose a blank bead to try a number in." and not tab.is_visible("Drop")
  }

  try_in(tab, "AF")
  expect advice(tab).starts_with("The trial is on AF.") and tab.is_visible("Drop")
  tab.click(bead("DF"))
  tab.press("t")
  expect advice(tab).starts_with("There’s one trial at a time.")
  fill(tab, "AF=12")
  expect advice(tab).starts_with("You’re trying AF = 12 in pencil.")
}

test "a count that's ink can't be typed over or erased, and a given is still a given" {
  tab = open_tab("/?slug=ember-4")
  cut(tab, "AD BD")
  try_in(tab, "AF")
  before = frill(tab)
  tab.click(bead("AC"))
  for key in ["3", "4", "backspace"] {
    tab.press(key)
    expect advice(tab) == "AC is in ink, and ink can’t change during a trial."
    expect frill(tab) == before
  }

  fill(tab, "BE=7")
  expect advice(tab) == "BE is a given, so it stays as it is."
}

test "opening a trial and ending it are a step each, by button or by key" {
  (ending, key, left) = each(("Keep", "k", "12"), ("Drop", "d", ""))
  uses_keys = each(false, true)
  tab = open_tab("/?slug=empress-2")
  tab.click(bead("AD"))
  if uses_keys { tab.press("t") } else { tab.click("Try") }
  for digit in ["1", "2"] { tab.press(digit) }
  if uses_keys { tab.press(key) } else { tab.click(ending) }

  steps = [("", false), ("", true), ("12", true), (left, false)]
  for (number, is_open) in reverse steps {
    expect tab.texts(bead("AD")) == [number] and tab.is_visible("Drop") == is_open
    tab.press("control+z")
  }

  for (number, is_open) in steps {
    expect tab.texts(bead("AD")) == [number] and tab.is_visible("Drop") == is_open
    tab.press("control+y")
  }
}

test "finishing keeps a trial, whether it's by a number, the ripple or an erasure" {
  tab = open_tab("/")
  try_in(tab, "BD=1")
  match each("number", "ripple", "erasure") {
    "number" => fill(tab, "BE=1 BF=1 CF=3")
    "ripple" => {
      cut(tab, "BE BF")
      tab.click("Let it ripple")
    }
    else => {
      fill(tab, "DF=9 BE=1 BF=1 CF=3")
      tab.click(bead("DF"))
      tab.click("Erase")
    }
  }

  expect tab.is_visible("Next slug") and tab.is_disabled("Try") and not tab.is_visible("Drop")
  tab.click("Undo")
  expect tab.is_visible("Drop") and found(tab) == "1/16"
}

test "a trial can't touch the ink, and after a reload Drop gives back the board from before" {
  tab = open_tab("/?slug=ember-4")
  fill(tab, "CE=5")
  cut(tab, "AD")
  before = frill(tab)
  try_in(tab, "AF")
  tab.click("Hint")
  expect tab.is_disabled("Rule out") and advice(tab).contains("Pencil in a guess")
  tab.press("2")
  guessed = frill(tab)

  fill(tab, "CE=7")
  expect advice(tab) == "CE is in ink, and ink can’t change during a trial."
  tab.click("Erase")
  expect advice(tab) == "CE is in ink, and ink can’t change during a trial."
  cut(tab, "AD")
  expect advice(tab) == "AD is in ink, and ink can’t change during a trial."
  cut(tab, "BF")
  expect advice(tab)
    == "A 1 in BF is a cut, and it would cross the cut AD. AD is in ink, and ink can’t change during a trial."
  expect frill(tab) == guessed

  cut(tab, "BD")
  tried = frill(tab)
  tab.reload()
  expect frill(tab) == tried and tab.attribute(bead("AC"), "aria-label") == "AC, pencil 2"
  expect beads(tab, ".pencil") == ["AC", "AF", "BD"] and chords(tab, ".flag") == ["AF"]
  tab.click("Drop")
  expect frill(tab) == before and beads(tab, ".cell:not(.given, .blank)") == ["AD", "CE"]
}

test "a trial stays with its own puzzle" {
  tab = open_tab("/?slug=ember-4")
  try_in(tab, "AF=2")
  tab.visit("/?slug=ember-1")
  expect not tab.is_visible("Drop")
  tab.visit("/?slug=ember-4")
  expect tab.texts(bead("AF")) == ["2"]
  tab.click("Drop")
  expect tab.is_disabled("Start over")
}

test "pencil has its own shape and its own words in both pictures, until it's kept" {
  tab = open_tab("/?slug=ember-4")
  fill(tab, "CE=5 AD=1")
  try_in(tab, "AF")
  expect tab.attribute(bead("FA"), "aria-label") == "FA, blank, on trial"
  expect tab.count(css(".flag")) == 2 and chords(tab, ".flag") == ["AF"]
  fill(tab, "AF=2")
  cut(tab, "BD")

  // AC is the count at B.
  expect beads(tab, ".cell.pencil:has(rect.bead)") == ["AC", "AF", "BD"]
  expect chords(tab, ".cut.pencil") == ["BD"] and chords(tab, ".cut.fixed") == ["AD"]
  expect tab.texts(css(".knob.pencil:has(rect.bead)")) == ["2", "1", "2"]
  for (target, label) in [
    (bead("AF"), "AF, pencil 2, on trial"),
    (bead("CA"), "CA, pencil 2"),
    (bead("CE"), "CE, 5"),
    (corner("A"), "Corner A, has 2 pieces and needs 2 triangles"),
    (corner("B"), "Corner B, has 2 pieces and needs 2 triangles in pencil, pencil cut BD"),
    (corner("D"), "Corner D, has 3 pieces and needs 5 triangles, pencil cut BD"),
  ] {
    expect tab.attribute(target, "aria-label") == label
  }

  shown = frill(tab)
  tab.click("Keep")
  expect frill(tab) == shown
    and tab.count(css(".pencil, .flag, rect.bead, [aria-label*=pencil]")) == 0
}

test "pencil takes a caret, and ink doesn't" {
  tab = open_tab("/?slug=ember-4")
  fill(tab, "CE=5")
  try_in(tab, "AF=2")
  expect tab.count(css(".caret")) == 1
  fill(tab, "CE=2")
  expect tab.count(css(".caret")) == 0
}

test "a trial in one tab is finished in another, and both show it kept" {
  tab = open_tab("/?slug=ember-4")
  try_in(tab, "BD=1")
  fill(tab, "CE=5 BF=3 AF=2 AE=3 AD=1 CG=3 DF=1")
  other = open_tab("/?slug=ember-4")
  expect frill(other) == frill(tab) and chords(other, ".flag") == ["BD"]
  expect beads(other, ".pencil") == ["AC", "AD", "AE", "AF", "BD", "BF", "CE", "CG", "DF"]
  cut(other, "DG")
  for it in [tab, other] {
    expect it.is_visible("Next slug") and not it.is_visible("Drop")
    expect it.count(css(".pencil, .flag")) == 0
    open_guide(it)
    expect it.texts(css("[data-species=ember] small")) == ["1 solved"]
  }
}

test "the keys alone can strike a number, and lift it" {
  tab = open_tab("/")
  for key in ["down", "t", "7", "r"] { tab.press(key) }
  expect chords(tab, ".struck") == ["BF"]

  // The six corners come between the frill and the strikes.
  for _ in 0..7 { tab.press("tab") }
  expect tab.is_focused("Lift the strike on 7")
  tab.press("enter")
  expect chords(tab, ".struck") == []
}

test "a trial's button that goes away leaves the focus with the others" {
  tab = open_tab("/")
  tab.click(bead("CF"))
  for label in ["Try", "Drop"] {
    tab.press_in(label, "enter")
    expect tab.is_focused(role(:group, "Trial")) and not tab.is_visible(label)
  }
}
