// Whether a press on the polygon goes to a cut or to a corner.
import test_tabs { BrowserTab, css, open_tab }
import ./helpers { named }
import ./geometry { Point, corner_point }
import ./play { advice, cut, cuts, open_touch_screen }
import ./polygon { Sides, letter }

with test_tabs

type Pointer = mouse | finger

fn open_for(pointer: Pointer, code: Str) -> BrowserTab {
  tab = if pointer is :finger {
    open_touch_screen(code, (390, 844))
  } else {
    open_tab("/?slug={code}")
  }

  if pointer is :mouse { tab.resize(1366, 768) }
  tab.scroll_by(css(".pad"), 0.0, 1000.0)
  tab
}

fn press(tab: BrowserTab, pointer: Pointer, at: Point) {
  if pointer is :finger {
    tab.finger_down(css(".polygon"), at.x, at.y)
    tab.finger_up()
  } else {
    tab.point_at(css(".polygon"), at.x, at.y)
    tab.pointer_down()
    tab.pointer_up()
  }
}

fn drag(tab: BrowserTab, pointer: Pointer, from: Point, to: Point) {
  if pointer is :finger {
    tab.finger_down(css(".polygon"), from.x, from.y)
    tab.finger_move(css(".polygon"), to.x, to.y)
    tab.finger_up()
  } else {
    tab.point_at(css(".polygon"), from.x, from.y)
    tab.pointer_down()
    tab.point_at(css(".polygon"), to.x, to.y)
    tab.pointer_up()
  }
}

// The point that's a share of the way along a chord such as "AC".
fn along(sides: Sides, name: Str, share: F64) -> Point {
  (from, to) = (corner_point(sides, named(name).low), corner_point(sides, named(name).high))
  from.plus((to.x - from.x) * share, (to.y - from.y) * share)
}

fn picked(tab: BrowserTab) -> Text {
  target = css(".knob[aria-pressed=true]")
  if tab.count(target) == 0 { "" } else { (tab.attribute(target, "aria-label") else "")[7..8] }
}

test "a short cut is mended by its middle, and the bead beside it still picks its corner" {
  set_time_limit(120s)
  pointer = each(Pointer.mouse, Pointer.finger)
  tab = open_for(pointer, "empress-2")
  cut(tab, "AC EG")
  for name in ["AC", "EG"] { press(tab, pointer, along(10, name, 0.5)) }
  expect cuts(tab) == [] and picked(tab) == ""

  cut(tab, "AC")
  press(tab, pointer, corner_point(10, 1))
  expect cuts(tab) == ["AC"] and picked(tab) == "B"

  other = open_for(pointer, "aurora-1")
  cut(other, "AC")
  press(other, pointer, along(9, "AC", 0.5))
  expect cuts(other) == [] and picked(other) == ""
}

fn distance(a: Point, b: Point) -> F64 { (a.x - b.x).hypot(a.y - b.y) }

// A bead reaches 20 units from its corner.
test "on any polygon, a press anywhere on a cut's line mends it, unless it's on a bead" {
  set_time_limit(180s)
  pointer = each(Pointer.mouse, Pointer.finger)
  (code, sides, names) = each(
    ("apricot-1", 6, ["BD", "BE"]),
    ("ember-4", 7, ["AC", "AD"]),
    ("ghost-2", 8, ["AC", "AE"]),
    ("aurora-1", 9, ["AC", "AF"]),
    ("empress-2", 10, ["BJ", "BF"]),
  )
  tab = open_for(pointer, code)
  cut(tab, names.join(" "))
  corners = List.filled_by(sides, it => corner_point(sides, it))
  for name in names {
    for share in [0.05, 0.1, 0.15, 0.2, 0.4, 0.5, 0.6, 0.85, 0.95] {
      at = along(sides, name, share)
      press(tab, pointer, at)
      if corners.find_where(it => distance(it, at) <= 20.0) is some(corner) {
        expect tab.count(css(".cut .line")) == 2 and picked(tab) == letter(corner)
        tab.press("escape")
      } else {
        expect tab.count(css(".cut[data-chord={name}]")) == 0 and picked(tab) == ""
        tab.press("control+z")
      }
    }
  }
}

test "a press that just misses a bead, and isn't on a cut, picks that corner" {
  set_time_limit(120s)
  pointer = each(Pointer.mouse, Pointer.finger)
  tab = open_for(pointer, "empress-2")
  cut(tab, "AC")
  for (corner, radius) in [(1, 181.0), (1, 113.5), (5, 181.0), (5, 115.0), (7, 125.0)] {
    press(tab, pointer, corner_point(10, corner, radius: radius))
    expect picked(tab) == letter(corner) and cuts(tab) == ["AC"]
    tab.press("escape")
  }
}

test "a drag can begin just off a bead, even on a cut, and leaves that cut alone" {
  set_time_limit(120s)
  pointer = each(Pointer.mouse, Pointer.finger)
  tab = open_for(pointer, "empress-2")
  cut(tab, "AC")
  for (from, to, expected) in [
    (along(10, "AC", 0.15), Point { x: 0.0, y: 0.0 }, "AC"),
    (along(10, "AC", 0.15), corner_point(10, 3), "AC AD"),
    (corner_point(10, 0, radius: 180.0), corner_point(10, 5), "AC AD AF"),
  ] {
    drag(tab, pointer, from, to)
    expect cuts(tab).join(" ") == expected and picked(tab) == ""
  }

  press(tab, pointer, along(10, "AF", 0.5))
  expect cuts(tab) == ["AC", "AD"]
}

test "a drag can end further from a corner than a click or a drag can begin" {
  tab = open_for(:mouse, "apricot-1")
  (b, d) = (corner_point(6, 1), Point { x: 0.0, y: 148.0 })
  press(tab, :mouse, d.plus(0.0, 40.0))
  expect picked(tab) == ""
  press(tab, :mouse, d.plus(0.0, 34.0))
  expect picked(tab) == "D"
  tab.press("escape")

  drag(tab, :mouse, d.plus(0.0, 40.0), b)
  expect cuts(tab) == []
  drag(tab, :mouse, b, d.plus(0.0, 45.0))
  expect cuts(tab) == []
  drag(tab, :mouse, b, d.plus(0.0, 40.0))
  expect cuts(tab) == ["BD"]
}

test "a click on a given cut leaves it, and says why" {
  tab = open_for(:mouse, "dragon-1")
  press(tab, :mouse, along(8, "AE", 0.5))
  expect cuts(tab) == ["AE"] and tab.is_disabled("Undo")
  expect advice(tab) == "AE is a given, so it stays as it is."
}
