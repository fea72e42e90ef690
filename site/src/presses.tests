// Clicks, taps and drags on the polygon. cutting.tests has what the cuts then do.
import test_tabs { BrowserTab, css, open_tab }
import ./board_helpers { named }
import ./geometry { corner_point }
import ./page_helpers {
  advice, bead, choose_species, chords, corner, cut, cuts, look_away, open_touch_screen,
}
import ./polygon { Sides, letter }

with test_tabs

type Pointer = mouse | finger

fn open_for(pointer: Pointer, code: Str) -> BrowserTab {
  tab = if pointer is :finger {
    open_touch_screen(code, (390, 844))
  } else {
    open_tab("/?slug={code}")
  }

  if pointer is :mouse { tab.resize(1366, 768) }
  tab.scroll_by(css(".pad"), 0.0, 1000.0)
  tab
}

fn press(tab: BrowserTab, pointer: Pointer, at: Point) {
  if pointer is :finger {
    tab.finger_down(css(".polygon"), at.x, at.y)
    tab.finger_up()
  } else {
    tab.point_at(css(".polygon"), at.x, at.y)
    tab.pointer_down()
    tab.pointer_up()
  }
}

fn drag_with(tab: BrowserTab, pointer: Pointer, from: Point, to: Point) {
  if pointer is :finger {
    tab.finger_down(css(".polygon"), from.x, from.y)
    tab.finger_move(css(".polygon"), to.x, to.y)
    tab.finger_up()
  } else {
    tab.point_at(css(".polygon"), from.x, from.y)
    tab.pointer_down()
    tab.point_at(css(".polygon"), to.x, to.y)
    tab.pointer_up()
  }
}

// The point that's a share of the way along a chord such as "AC".
fn along(sides: Sides, name: Str, share: F64) -> Point {
  (from, to) = (corner_point(sides, named(name).low), corner_point(sides, named(name).high))
  from.plus((to.x - from.x) * share, (to.y - from.y) * share)
}

fn picked(tab: BrowserTab) -> Text {
  target = css(".knob[aria-pressed=true]")
  if tab.count(target) == 0 { "" } else { (tab.attribute(target, "aria-label") else "")[7..8] }
}

fn is_at_rest(tab: BrowserTab) -> Bool { tab.count(css(".knife, .knob[aria-pressed=true]")) == 0 }

// ---- Picking corners, and dragging with a mouse ----

test "a corner is let go by a second click or Escape, and its neighbor takes its place" {
  tab = open_tab("/")
  tab.click(corner("B"))
  expect chords(tab, ".thread.near") == ["BD", "BE", "BF"]
  tab.click(corner("C"))
  expect chords(tab, ".thread.near") == ["CF"]
  tab.click(corner("C"))
  tab.press_in(corner("E"), "enter")
  expect chords(tab, ".thread.near") == ["BE"]
  tab.press("escape")
  expect chords(tab, ".thread.near") == [] and tab.is_disabled("Undo")
}

test "the space bar picks corners" {
  tab = open_tab("/")
  for letter in ["B", "E"] { tab.press_in(corner(letter), "space") }
  expect cuts(tab) == ["BE"]
}

test "a drag between corners cuts, one that ends elsewhere doesn't, and a click mends a cut" {
  tab = open_tab("/")
  polygon = css(".polygon")
  for (x, y, count) in [(0.0, 0.0, 0), (-120.0, 80.0, 1)] {
    tab.point_at(polygon, 128.0, -74.0)
    tab.pointer_down()
    tab.point_at(polygon, x, y)
    expect tab.count(css(".knife")) == 1
    tab.pointer_up()
    expect cuts(tab).size == count
    expect is_at_rest(tab)
  }

  expect tab.texts(bead("BE")) == ["1"]
  tab.point_at(polygon, 0.0, 0.0)
  tab.pointer_down()
  tab.pointer_up()
  expect tab.texts(bead("BE")) == [""]
}

test "Escape calls off a drag" {
  tab = open_tab("/")
  tab.point_at(css(".polygon"), 128.0, -74.0)
  tab.pointer_down()
  tab.point_at(css(".polygon"), -128.0, 74.0)
  tab.press("escape")
  tab.pointer_up()
  expect is_at_rest(tab) and cuts(tab) == []
}

test "going Back to another puzzle calls off a drag" {
  tab = open_tab("/?slug=mint-1")
  choose_species(tab, "apricot")
  tab.point_at(css(".polygon"), 128.0, -74.0)
  tab.pointer_down()
  tab.point_at(css(".polygon"), 0.0, 0.0)
  expect tab.count(css(".knife")) == 1
  tab.back()
  expect tab.count(css(".knife")) == 0

  // This is mint-1's G, which B could be joined to.
  tab.point_at(css(".polygon"), -115.7, -92.3)
  tab.pointer_up()
  expect is_at_rest(tab) and cuts(tab) == []
}

// ---- Whether a press goes to a cut or to a corner ----

test "a short cut is mended by its middle, and the bead beside it still picks its corner" {
  set_time_limit(120s)
  pointer = each(Pointer.mouse, Pointer.finger)
  tab = open_for(pointer, "empress-2")
  cut(tab, "AC EG")
  for name in ["AC", "EG"] { press(tab, pointer, along(10, name, 0.5)) }
  expect cuts(tab) == [] and picked(tab) == ""

  cut(tab, "AC")
  press(tab, pointer, corner_point(10, 1))
  expect cuts(tab) == ["AC"] and picked(tab) == "B"

  other = open_for(pointer, "aurora-1")
  cut(other, "AC")
  press(other, pointer, along(9, "AC", 0.5))
  expect cuts(other) == [] and picked(other) == ""
}

fn distance(a: Point, b: Point) -> F64 { (a.x - b.x).hypot(a.y - b.y) }

// A bead reaches 20 units from its corner.
test "on any polygon, a press anywhere on a cut's line mends it, unless it's on a bead" {
  set_time_limit(180s)
  pointer = each(Pointer.mouse, Pointer.finger)
  (code, sides, names) = each(
    ("apricot-1", 6, ["BD", "BE"]),
    ("ember-4", 7, ["AC", "AD"]),
    ("ghost-2", 8, ["AC", "AE"]),
    ("aurora-1", 9, ["AC", "AF"]),
    ("empress-2", 10, ["BJ", "BF"]),
  )
  tab = open_for(pointer, code)
  cut(tab, names.join(" "))
  corners = List.filled_by(sides, it => corner_point(sides, it))
  for name in names {
    for share in [0.05, 0.1, 0.15, 0.2, 0.4, 0.5, 0.6, 0.85, 0.95] {
      at = along(sides, name, share)
      press(tab, pointer, at)
      if corners.find_where(it => distance(it, at) <= 20.0) is some(corner) {
        expect tab.count(css(".cut .line")) == 2 and picked(tab) == letter(corner)
        tab.press("escape")
      } else {
        expect tab.count(css(".cut[data-chord={name}]")) == 0 and picked(tab) == ""
        tab.press("control+z")
      }
    }
  }
}

test "a press that just misses a bead, and isn't on a cut, picks that corner" {
  set_time_limit(120s)
  pointer = each(Pointer.mouse, Pointer.finger)
  tab = open_for(pointer, "empress-2")
  cut(tab, "AC")
  for (corner, radius) in [(1, 181.0), (1, 113.5), (5, 181.0), (5, 115.0), (7, 125.0)] {
    press(tab, pointer, corner_point(10, corner, radius: radius))
    expect picked(tab) == letter(corner) and cuts(tab) == ["AC"]
    tab.press("escape")
  }
}

test "a drag can begin just off a bead, even on a cut, and leaves that cut alone" {
  set_time_limit(120s)
  pointer = each(Pointer.mouse, Pointer.finger)
  tab = open_for(pointer, "empress-2")
  cut(tab, "AC")
  for (from, to, expected) in [
    (along(10, "AC", 0.15), Point { x: 0.0, y: 0.0 }, "AC"),
    (along(10, "AC", 0.15), corner_point(10, 3), "AC AD"),
    (corner_point(10, 0, radius: 180.0), corner_point(10, 5), "AC AD AF"),
  ] {
    drag_with(tab, pointer, from, to)
    expect cuts(tab).join(" ") == expected and picked(tab) == ""
  }

  press(tab, pointer, along(10, "AF", 0.5))
  expect cuts(tab) == ["AC", "AD"]
}

test "a drag can end further from a corner than a click or a drag can begin" {
  tab = open_for(:mouse, "apricot-1")
  (b, d) = (corner_point(6, 1), Point { x: 0.0, y: 148.0 })
  press(tab, :mouse, d.plus(0.0, 40.0))
  expect picked(tab) == ""
  press(tab, :mouse, d.plus(0.0, 34.0))
  expect picked(tab) == "D"
  tab.press("escape")

  drag_with(tab, :mouse, d.plus(0.0, 40.0), b)
  expect cuts(tab) == []
  drag_with(tab, :mouse, b, d.plus(0.0, 45.0))
  expect cuts(tab) == []
  drag_with(tab, :mouse, b, d.plus(0.0, 40.0))
  expect cuts(tab) == ["BD"]
}

test "a click on a given cut leaves it, and says why" {
  tab = open_for(:mouse, "dragon-1")
  press(tab, :mouse, along(8, "AE", 0.5))
  expect cuts(tab) == ["AE"] and tab.is_disabled("Undo")
  expect advice(tab) == "AE is a given, so it stays as it is."
}

// ---- Dragging with a finger ----

// Where apricot-1's corners are, from A to F.
const hexagon = [
  (0.0, -148.0), (128.0, -74.0), (128.0, 74.0), (0.0, 148.0), (-128.0, 74.0), (-128.0, -74.0),
]

fn point(letter: Str) -> (F64, F64) { hexagon[Int(letter[0]) - 65] }

// The screen is short, so that a finger could scroll the page. It starts at the bottom, where the
// keypad covers none of the polygon.
fn open_scrolled_phone() -> BrowserTab {
  tab = open_touch_screen("apricot-1", (360, 600))
  tab.scroll_by(css(".slug"), 0.0, 1000.0)
  tab
}

fn touch(tab: BrowserTab, letter: Str, finger: Int = 1) {
  (x, y) = point(letter)
  tab.finger_down(css(".polygon"), x, y, finger: finger)
}

fn slide(tab: BrowserTab, letter: Str, finger: Int = 1) {
  (x, y) = point(letter)
  tab.finger_move(css(".polygon"), x, y, finger: finger)
}

test "a finger's drag cuts, a second one mends, and a tap after either still counts" {
  tab = open_scrolled_phone()
  touch(tab, "D")
  slide(tab, "B")
  expect tab.count(css(".knife")) == 1 and chords(tab, ".thread.near") == ["BD", "DF"]
  tab.finger_up()
  expect cuts(tab) == ["BD"] and tab.texts(bead("BD")) == ["1"]
  expect is_at_rest(tab)

  tab.tap(corner("B"))
  tab.tap(corner("F"))
  expect cuts(tab) == ["BD", "BF"]

  touch(tab, "B")
  slide(tab, "D")
  tab.finger_up()
  expect cuts(tab) == ["BF"] and is_at_rest(tab)
}

test "a finger cuts nothing if it ends off a corner, at a neighbor or back where it began" {
  tab = open_scrolled_phone()
  for (x, y) in [(0.0, 0.0), (0.0, -260.0), point("C"), point("B")] {
    touch(tab, "B")
    slide(tab, "E")
    tab.finger_move(css(".polygon"), x, y)
    expect tab.count(css(".knife")) == 1
    tab.finger_up()
    expect is_at_rest(tab) and tab.is_disabled("Undo")
  }
}

test "a shaky tap is still a tap" {
  tab = open_scrolled_phone()
  touch(tab, "B")
  tab.finger_move(css(".polygon"), 124.0, -71.0)
  tab.finger_up()
  expect tab.attribute(corner("B"), "aria-pressed") == "true"
}

test "a drag that's interrupted cuts nothing" {
  tab = open_scrolled_phone()
  touch(tab, "B")
  slide(tab, "E")
  expect tab.count(css(".knife")) == 1
  tab.cancel_touch()
  expect is_at_rest(tab) and tab.is_disabled("Undo")
}

test "a second finger neither moves the knife nor ends the drag" {
  tab = open_scrolled_phone()
  touch(tab, "B")
  slide(tab, "E")
  knife = tab.attribute(css(".knife"), "points")
  tab.finger_down(css(".polygon"), 0.0, 60.0, finger: 2)
  slide(tab, "D", finger: 2)
  tab.finger_up(finger: 2)
  expect tab.attribute(css(".knife"), "points") == knife and tab.is_disabled("Undo")
  tab.finger_up()
  expect cuts(tab) == ["BE"]
}

test "a finger that lands on another corner takes the drag over" {
  tab = open_scrolled_phone()
  touch(tab, "B")
  slide(tab, "E")
  touch(tab, "D", finger: 2)
  slide(tab, "F", finger: 2)
  tab.finger_up()
  tab.finger_up(finger: 2)
  expect cuts(tab) == ["DF"] and is_at_rest(tab)
}

// Voice control and some screen readers click without a pointer.
test "a bare click still counts after a finger's drag" {
  tab = open_scrolled_phone()
  touch(tab, "B")
  slide(tab, "E")
  tab.finger_up()
  tab.fire_event(corner("D"), "click")
  expect tab.attribute(corner("D"), "aria-pressed") == "true"
}

test "a drag's bead is still chosen after a look at another app" {
  tab = open_scrolled_phone()
  tab.tap(bead("CF"))
  tab.scroll_by(css(".slug"), 0.0, 1000.0)
  touch(tab, "B")
  slide(tab, "E")
  tab.finger_up()
  look_away(tab)
  expect tab.attribute(bead("BE"), "aria-pressed") == "true"
}

test "the mouse's right button doesn't take a drag over" {
  tab = open_scrolled_phone()
  touch(tab, "B")
  slide(tab, "E")
  tab.right_click(corner("D"))
  tab.finger_up()
  expect cuts(tab) == ["BE"]
}

test "a tap isn't mistaken for the click that ends a mouse's drag" {
  tab = open_scrolled_phone()
  tab.point_at(css(".polygon"), 128.0, -74.0)
  tab.pointer_down()
  tab.point_at(css(".polygon"), 0.0, 0.0)
  tab.tap(corner("D"))
  expect tab.attribute(corner("D"), "aria-pressed") == "true"
}
