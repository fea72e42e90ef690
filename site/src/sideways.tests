// A phone that's held sideways, and a trial or a refused cut on one that's held either way.
import test_tabs { BrowserTab, css, wait }
import ./play {
  advice, bead, corner, cut, cuts, fill, is_on_screen, open_touch_screen, strike, strikes, try_in,
}

with test_tabs

test "a number can be tapped in with no scroll" {
  screen = each((844, 390), (667, 375))
  tab = open_touch_screen("empress-2", screen)
  tab.tap("Hint")
  before = tab.bounding_box(bead("CH"))
  for target in [bead("CH"), css(".keypad button", text: "1"), css(".keypad button", text: "9")] {
    expect is_on_screen(tab.bounding_box(target), screen)
    tab.tap(target)
    expect tab.bounding_box(bead("CH")) == before
  }

  expect tab.texts(bead("CH")) == ["19"]
}

fn expect_one_screen(tab: BrowserTab, screen: (Int, Int)) {
  beads = tab.bounding_boxes(css(".cell .bead"))
  expect beads.filter(box => not is_on_screen(box, screen)) == []
  if screen.0 > screen.1 { expect beads.filter(box => box.width < 22.0) == [] }

  var seen = copy beads
  for box in tab.bounding_boxes(css(".pad button, .saying > *, .strikes button")) {
    expect is_on_screen(box, screen) and not seen.any(other => other.overlaps(box))
    seen.push(box)
  }

  // The advice's panel would cut off any words that ran out of it.
  (words, panel) = (tab.bounding_box(css(".saying")), tab.bounding_box(css(".talk")))
  expect panel.y <= words.y and words.y + words.height <= panel.y + panel.height
  expect not tab.overflows_horizontally(css("html, .talk, .pad"))
}

test "in a frill of any size, the beads, the controls and the advice share one screen" {
  set_time_limit(120s)
  tab = open_touch_screen("{each("apricot", "ember", "ghost", "aurora", "empress")}-2", (844, 390))
  tab.tap("Hint")
  for screen in [(844, 390), (667, 375), (740, 360), (932, 430)] {
    tab.resize(screen.0, screen.1)
    expect_one_screen(tab, screen)
  }
}

test "so do the longest things that the advice says" {
  set_time_limit(120s)
  screen = each((844, 390), (667, 375))
  tab = open_touch_screen("apricot-1", screen)
  expect_one_screen(tab, screen)
  fill(tab, "BD=1")
  expect_one_screen(tab, screen)
  fill(tab, "BE=1 BF=1 CF=3")
  tab.tap(corner("A"))
  tab.scroll_by(css(".polygon"), 0.0, -1000.0)
  expect_one_screen(tab, screen)
}

test "the polygon is a scroll away, whole and uncovered" {
  screen = each((844, 390), (667, 375))
  tab = open_touch_screen("empress-2", screen)
  tab.scroll_by(css(".cell[tabindex='0']"), 0.0, 1000.0)
  polygon = tab.bounding_box(css(".polygon"))
  expect is_on_screen(polygon, screen)
  expect not tab.bounding_boxes(css(".talk, .pad")).any(panel => panel.overlaps(polygon))
  cut(tab, "AD")
  expect tab.texts(bead("AD")) == ["1"]
}

fn expect_sums_too(tab: BrowserTab, screen: (Int, Int)) {
  expect_one_screen(tab, screen)
  panel = tab.bounding_box(css(".talk"))
  for box in tab.bounding_boxes(css(".lens li, .strikes button")) {
    expect box.y + box.height <= panel.y + panel.height
    expect not box.overlaps(tab.bounding_box(css(".pad")))
  }
}

test "either way up, a trial's buttons and three strikes join all the rest on one screen" {
  set_time_limit(120s)
  screen = each((390, 844), (844, 390), (667, 375))
  tab = open_touch_screen("empress-2", screen)
  for digit in ["1", "2", "6"] {
    for target in [bead("AI"), "Try", css(".keypad button", text: digit), "Rule out"] {
      tab.tap(target)
    }
  }

  tab.tap(bead("AI"))
  expect_sums_too(tab, screen)
  before = tab.bounding_box(bead("AI"))
  tab.tap("Try")
  expect ["Undo", "Hint", "Keep", "Drop", "Rule out"].all(label => tab.is_visible(label))
  expect strikes(tab) == "1 2 6" and tab.bounding_box(bead("AI")) == before
  expect_sums_too(tab, screen)

  tab.tap("Drop")
  tab.tap("Lift the strike on 2")
  expect strikes(tab) == "1 6"
}

test "so do eight strikes, with the longest things that a trial says" {
  set_time_limit(120s)
  screen = each((390, 844), (667, 375))
  tab = open_touch_screen("empress-2", screen)
  strike(tab, "AI=2 AI=4 AI=5 AI=7 AI=8")
  for more in ["", "AI=10 AI=20 AI=99"] {
    strike(tab, more)
    try_in(tab, "CE=12")
    tab.tap(bead("AI"))
    expect advice(tab).starts_with("You’re trying CE = 12")
      and advice(tab).contains("It also counts")
    expect_sums_too(tab, screen)
    fill(tab, "BJ=6 EJ=1")
    tab.tap("Hint")
    expect advice(tab).contains("would cross") and strikes(tab).starts_with("2 4 5 7 8")
    expect_sums_too(tab, screen)
    tab.tap("Drop")
  }
}

fn tap_one_in(tab: BrowserTab, name: Str) {
  tab.scroll_by(css(".pad"), 0.0, -1000.0)
  for target in [bead(name), css(".keypad button", text: "1")] { tab.tap(target) }
}

test "either way up, Cut through and the names of seven cuts join all the rest on one screen" {
  set_time_limit(120s)
  screen = each((390, 844), (844, 390), (667, 375))
  tab = open_touch_screen("empress-2", screen)
  cut(tab, "AC AD AE AF AG AH AI")
  tap_one_in(tab, "BJ")
  expect advice(tab).contains("the cuts AC, AD, AE, AF, AG, AH and AI.")
  expect_sums_too(tab, screen)
  tab.tap("Cut through")
  expect cuts(tab) == ["BJ"]
}

// A seventh cut would give BJ a count, which hides its strikes.
test "so does a long refusal in a trial, with eight strikes, whether the cuts are pencil or ink" {
  set_time_limit(120s)
  screen = each((390, 844), (667, 375))
  tab = open_touch_screen("empress-2", screen)
  strike(tab, "BJ=2 BJ=3 BJ=4 BJ=5 BJ=6 BJ=7 BJ=10 BJ=99")
  try_in(tab, "BJ")
  fill(tab, "AC=1 AD=1 AE=1 AF=1 AG=1 AH=1")
  tap_one_in(tab, "BJ")
  expect tab.is_visible("Cut through") and strikes(tab) == "2 3 4 5 6 7 10 99"
  expect_sums_too(tab, screen)

  for label in ["Keep", "Try"] { tab.tap(label) }
  tap_one_in(tab, "BJ")
  expect advice(tab).contains("AC is in ink")
  expect_sums_too(tab, screen)
}

test "Cut through is on screen with its words after a cut on the polygon, too" {
  set_time_limit(120s)
  screen = each((390, 844), (360, 640), (667, 375))
  tab = open_touch_screen("empress-2", screen)
  fill(tab, "AC=1 AD=1 AE=1 AF=1 AG=1 AH=1 AI=1")
  tab.scroll_by(css(".pad"), 0.0, 1000.0)
  for letter in ["B", "J"] { tab.tap(corner(letter)) }
  pad = tab.bounding_box(css(".pad"))
  for box in [tab.bounding_box(css(".advice")), tab.bounding_box("Cut through")] {
    expect is_on_screen(box, screen) and not box.overlaps(pad)
  }
}

test "Cut through stays under the finger when the words stop asking for a second digit" {
  screen = each((390, 844), (667, 375))
  tab = open_touch_screen("ember-4", screen)
  fill(tab, "AC=1 AD=1 AE=1")
  tap_one_in(tab, "BF")
  expect advice(tab).ends_with("second digit.")
  before = tab.bounding_box("Cut through")
  wait(3s)
  expect advice(tab).ends_with("AE.") and tab.bounding_box("Cut through") == before
}
