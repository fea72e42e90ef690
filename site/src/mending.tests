// Whether a press on the polygon goes to a cut or to a corner.
import test_tabs { BrowserTab, css, open_tab }
import ./helpers { named }
import ./layout { Point, corner_point }
import ./play { cut, cuts, open_touch_screen }
import ./polygon { Sides }

with test_tabs

type Pointer = mouse | finger

fn open_for(pointer: Pointer, code: Str) -> BrowserTab {
  tab = if pointer is :finger {
    open_touch_screen(code, (390, 844))
  } else {
    open_tab("/?slug={code}")
  }

  if pointer is :mouse { tab.resize(1366, 768) }
  tab.scroll_by(css(".pad"), 0.0, 1000.0)
  tab
}

fn press(tab: BrowserTab, pointer: Pointer, at: Point) {
  if pointer is :finger {
    tab.finger_down(css(".polygon"), at.x, at.y)
    tab.finger_up()
  } else {
    tab.point_at(css(".polygon"), at.x, at.y)
    tab.pointer_down()
    tab.pointer_up()
  }
}

// The point that's a share of the way along a chord such as "AC".
fn along(sides: Sides, name: Str, share: F64) -> Point {
  (from, to) = (corner_point(sides, named(name).low), corner_point(sides, named(name).high))
  from.plus((to.x - from.x) * share, (to.y - from.y) * share)
}

fn picked(tab: BrowserTab) -> Text {
  target = css(".knob[aria-pressed=true]")
  if tab.count(target) == 0 { "" } else { (tab.attribute(target, "aria-label") else "")[7..8] }
}

test "a short cut is mended by its middle, and the bead beside it still picks its corner" {
  set_time_limit(120s)
  pointer = each(Pointer.mouse, Pointer.finger)
  tab = open_for(pointer, "empress-2")
  cut(tab, "AC EG")
  for name in ["AC", "EG"] { press(tab, pointer, along(10, name, 0.5)) }
  expect cuts(tab) == [] and picked(tab) == ""

  cut(tab, "AC")
  press(tab, pointer, corner_point(10, 1))
  expect cuts(tab) == ["AC"] and picked(tab) == "B"

  other = open_for(pointer, "aurora-1")
  cut(other, "AC")
  press(other, pointer, along(9, "AC", 0.5))
  expect cuts(other) == [] and picked(other) == ""
}
