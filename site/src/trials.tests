// Trials, on the page.
import test_tabs { BrowserTab, css, open_tab }
import ./play { advice, bead, chords, cut, fill, frill, try_in }

with test_tabs

test "Try needs a blank bead, and opens one trial at a time" {
  tab = open_tab("/?slug=ember-4")
  tab.click("Try")
  expect advice(tab) == "Choose a blank bead to try a number in."

  // These are a given, the player's own number and a corner's count.
  fill(tab, "CE=5 AD=1 BD=1")
  for name in ["BE", "CE", "AC"] {
    tab.click(bead(name))
    tab.press("t")
    expect advice(tab) == "Choose a blank bead to try a number in." and not tab.is_visible("Drop")
  }

  try_in(tab, "AF")
  expect advice(tab).starts_with("The trial is on AF.") and tab.is_visible("Drop")
  tab.click(bead("DF"))
  tab.press("t")
  expect advice(tab).starts_with("There’s one trial at a time.")
  fill(tab, "AF=12")
  expect advice(tab).starts_with("You’re trying AF = 12 in pencil.")
}

test "a count that's ink can't be typed over or erased, and a given is still a given" {
  tab = open_tab("/?slug=ember-4")
  cut(tab, "AD BD")
  try_in(tab, "AF")
  before = frill(tab)
  tab.click(bead("AC"))
  for key in ["3", "4", "backspace"] {
    tab.press(key)
    expect advice(tab) == "AC is in ink, and ink can’t change during a trial."
    expect frill(tab) == before
  }

  fill(tab, "BE=7")
  expect advice(tab) == "BE is a given, so it stays as it is."
}

test "opening a trial and ending it are a step each, by button or by key" {
  (ending, key, left) = each(("Keep", "k", "12"), ("Drop", "d", ""))
  uses_keys = each(false, true)
  tab = open_tab("/?slug=empress-2")
  tab.click(bead("AD"))
  if uses_keys { tab.press("t") } else { tab.click("Try") }
  for digit in ["1", "2"] { tab.press(digit) }
  if uses_keys { tab.press(key) } else { tab.click(ending) }

  steps = [("", false), ("", true), ("12", true), (left, false)]
  for (number, is_open) in reverse steps {
    expect tab.texts(bead("AD")) == [number] and tab.is_visible("Drop") == is_open
    tab.press("control+z")
  }

  for (number, is_open) in steps {
    expect tab.texts(bead("AD")) == [number] and tab.is_visible("Drop") == is_open
    tab.press("control+y")
  }
}

test "finishing keeps a trial, whether it's by a number, the ripple or an erasure" {
  tab = open_tab("/")
  try_in(tab, "BD=1")
  match each("number", "ripple", "erasure") {
    "number" => fill(tab, "BE=1 BF=1 CF=3")
    "ripple" => {
      cut(tab, "BE BF")
      tab.click("Let it ripple")
    }
    else => {
      fill(tab, "DF=9 BE=1 BF=1 CF=3")
      tab.click(bead("DF"))
      tab.click("Erase")
    }
  }

  expect tab.is_visible("Next slug") and tab.is_disabled("Try") and not tab.is_visible("Drop")
  tab.click("Undo")
  expect tab.is_visible("Drop") and tab.texts(css(".masthead .badge")) == ["1/16"]
}

test "a trial stays with its own puzzle" {
  tab = open_tab("/?slug=ember-4")
  try_in(tab, "AF=2")
  tab.visit("/?slug=ember-1")
  expect not tab.is_visible("Drop")
  tab.visit("/?slug=ember-4")
  expect tab.texts(bead("AF")) == ["2"]
  tab.click("Drop")
  expect tab.is_disabled("Start over")
}
