// Dragging with a finger, on a phone. These play the first puzzle, whose answer is at the top of
// app.tests.
import test_tabs { BrowserTab, css, open_blank_tab }
import ./play { bead, chords, corner, look_away }

with test_tabs

// Where the hexagon's corners are, from A to F.
const corners = [
  (0.0, -148.0), (128.0, -74.0), (128.0, 74.0), (0.0, 148.0), (-128.0, 74.0), (-128.0, -74.0),
]

fn point(letter: Str) -> (F64, F64) { corners[Int(letter[0]) - 65] }

// The screen is short, so that a finger could scroll the page. It starts at the bottom, where the
// keypad covers none of the polygon.
fn open_phone() -> BrowserTab {
  tab = open_blank_tab()
  tab.add_touch_screen()
  tab.resize(360, 600)
  tab.visit("/")
  tab.scroll_by(css(".slug"), 0.0, 1000.0)
  tab
}

fn touch(tab: BrowserTab, letter: Str, finger: Int = 1) {
  (x, y) = point(letter)
  tab.finger_down(css(".polygon"), x, y, finger: finger)
}

fn slide(tab: BrowserTab, letter: Str, finger: Int = 1) {
  (x, y) = point(letter)
  tab.finger_move(css(".polygon"), x, y, finger: finger)
}

fn is_at_rest(tab: BrowserTab) -> Bool { tab.count(css(".knife, .knob[aria-pressed=true]")) == 0 }

test "a finger's drag cuts, a second one mends, and a tap after either still counts" {
  tab = open_phone()
  touch(tab, "D")
  slide(tab, "B")
  expect tab.count(css(".knife")) == 1 and chords(tab, ".thread.near") == ["BD", "DF"]
  tab.finger_up()
  expect chords(tab, ".polygon .cut") == ["BD"] and tab.texts(bead("BD")) == ["1"]
  expect is_at_rest(tab)

  tab.tap(corner("B"))
  tab.tap(corner("F"))
  expect chords(tab, ".polygon .cut") == ["BD", "BF"]

  touch(tab, "B")
  slide(tab, "D")
  tab.finger_up()
  expect chords(tab, ".polygon .cut") == ["BF"] and is_at_rest(tab)
}

test "a finger cuts nothing if it ends off a corner, at a neighbor or back where it began" {
  tab = open_phone()
  for (x, y) in [(0.0, 0.0), (0.0, -260.0), point("C"), point("B")] {
    touch(tab, "B")
    slide(tab, "E")
    tab.finger_move(css(".polygon"), x, y)
    expect tab.count(css(".knife")) == 1
    tab.finger_up()
    expect is_at_rest(tab) and tab.is_disabled("Undo")
  }
}

test "a shaky tap is still a tap" {
  tab = open_phone()
  touch(tab, "B")
  tab.finger_move(css(".polygon"), 124.0, -71.0)
  tab.finger_up()
  expect tab.attribute(corner("B"), "aria-pressed") == "true"
}

test "a drag that's interrupted cuts nothing" {
  tab = open_phone()
  touch(tab, "B")
  slide(tab, "E")
  expect tab.count(css(".knife")) == 1
  tab.cancel_touch()
  expect is_at_rest(tab) and tab.is_disabled("Undo")
}

test "a second finger neither moves the knife nor ends the drag" {
  tab = open_phone()
  touch(tab, "B")
  slide(tab, "E")
  knife = tab.attribute(css(".knife"), "points")
  tab.finger_down(css(".polygon"), 0.0, 60.0, finger: 2)
  slide(tab, "D", finger: 2)
  tab.finger_up(finger: 2)
  expect tab.attribute(css(".knife"), "points") == knife and tab.is_disabled("Undo")
  tab.finger_up()
  expect chords(tab, ".polygon .cut") == ["BE"]
}

test "a finger that lands on another corner takes the drag over" {
  tab = open_phone()
  touch(tab, "B")
  slide(tab, "E")
  touch(tab, "D", finger: 2)
  slide(tab, "F", finger: 2)
  tab.finger_up()
  tab.finger_up(finger: 2)
  expect chords(tab, ".polygon .cut") == ["DF"] and is_at_rest(tab)
}

// Voice control and some screen readers click without a pointer.
test "a bare click still counts after a finger's drag" {
  tab = open_phone()
  touch(tab, "B")
  slide(tab, "E")
  tab.finger_up()
  tab.fire_event(corner("D"), "click")
  expect tab.attribute(corner("D"), "aria-pressed") == "true"
}

test "a drag's bead is still chosen after a look at another app" {
  tab = open_phone()
  tab.tap(bead("CF"))
  tab.scroll_by(css(".slug"), 0.0, 1000.0)
  touch(tab, "B")
  slide(tab, "E")
  tab.finger_up()
  look_away(tab)
  expect tab.attribute(bead("BE"), "aria-pressed") == "true"
}

test "the mouse's right button doesn't take a drag over" {
  tab = open_phone()
  touch(tab, "B")
  slide(tab, "E")
  tab.right_click(corner("D"))
  tab.finger_up()
  expect chords(tab, ".polygon .cut") == ["BE"]
}

test "a tap isn't mistaken for the click that ends a mouse's drag" {
  tab = open_phone()
  tab.point_at(css(".polygon"), 128.0, -74.0)
  tab.pointer_down()
  tab.point_at(css(".polygon"), 0.0, 0.0)
  tab.tap(corner("D"))
  expect tab.attribute(corner("D"), "aria-pressed") == "true"
}
