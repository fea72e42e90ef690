// A phone that's held sideways.
import test_tabs { BoundingBox, BrowserTab, css, open_blank_tab }
import ./play { bead, corner, cut, fill }

with test_tabs

fn open_sideways(code: Str, screen: (Int, Int)) -> BrowserTab {
  tab = open_blank_tab()
  tab.add_touch_screen()
  tab.resize(screen.0, screen.1)
  tab.visit("/?slug={code}")
  tab
}

fn is_on_screen(box: BoundingBox, screen: (Int, Int)) -> Bool {
  0.0 <= box.x <= F64(screen.0) - box.width and 0.0 <= box.y <= F64(screen.1) - box.height
}

test "a number can be tapped in with no scroll" {
  screen = each((844, 390), (667, 375))
  tab = open_sideways("empress-2", screen)
  tab.tap("Hint")
  before = tab.bounding_box(bead("CH"))
  for target in [bead("CH"), css(".keypad button", text: "1"), css(".keypad button", text: "9")] {
    expect is_on_screen(tab.bounding_box(target), screen)
    tab.tap(target)
    expect tab.bounding_box(bead("CH")) == before
  }

  expect tab.texts(bead("CH")) == ["19"]
}

fn expect_one_screen(tab: BrowserTab, screen: (Int, Int)) {
  beads = tab.bounding_boxes(css(".cell .bead"))
  expect beads.filter(box => box.width < 22.0 or not is_on_screen(box, screen)) == []

  var seen = copy beads
  for box in tab.bounding_boxes(css(".pad button, .saying > *")) {
    expect is_on_screen(box, screen) and not seen.any(other => other.overlaps(box))
    seen.push(box)
  }

  // The advice's panel would cut off any words that ran out of it.
  (words, panel) = (tab.bounding_box(css(".saying")), tab.bounding_box(css(".talk")))
  expect panel.y <= words.y and words.y + words.height <= panel.y + panel.height
  expect not tab.overflows_horizontally(css("html, .talk, .pad"))
}

test "in a frill of any size, the beads, the controls and the advice share one screen" {
  set_time_limit(120s)
  tab = open_sideways("{each("apricot", "ember", "ghost", "aurora", "empress")}-2", (844, 390))
  tab.tap("Hint")
  for screen in [(844, 390), (667, 375), (740, 360), (932, 430)] {
    tab.resize(screen.0, screen.1)
    expect_one_screen(tab, screen)
  }
}

test "so do the longest things that the advice says" {
  set_time_limit(120s)
  screen = each((844, 390), (667, 375))
  tab = open_sideways("apricot-1", screen)
  expect_one_screen(tab, screen)
  fill(tab, "BD=1")
  expect_one_screen(tab, screen)
  fill(tab, "BE=1 BF=1 CF=3")
  tab.tap(corner("A"))
  tab.scroll_by(css(".polygon"), 0.0, -1000.0)
  expect_one_screen(tab, screen)
}

test "the polygon is a scroll away, whole and uncovered" {
  screen = each((844, 390), (667, 375))
  tab = open_sideways("empress-2", screen)
  tab.scroll_by(css(".cell[tabindex='0']"), 0.0, 1000.0)
  polygon = tab.bounding_box(css(".polygon"))
  expect is_on_screen(polygon, screen)
  expect not tab.bounding_boxes(css(".talk, .pad")).any(panel => panel.overlaps(polygon))
  cut(tab, "AD")
  expect tab.texts(bead("AD")) == ["1"]
}
