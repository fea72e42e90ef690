// No key and no corner moves between two taps that belong together. These play empress-2.
import test_tabs { BoundingBox, BrowserTab, css, wait }
import ./play {
  bead, corner, cuts, digit_key, fill, open_crowded, open_touch_screen, strike, strikes,
}

with test_tabs

// Taps the middle of a part of the screen, whatever is there by now.
fn tap_spot(tab: BrowserTab, spot: BoundingBox) {
  page = tab.bounding_box(css("html"))
  tab.finger_down(css("html"), spot.x + spot.width / 2.0, spot.y + spot.height / 2.0 - page.y)
  tab.finger_up()
}

fn tap_both(tab: BrowserTab, first: Str, second: Str) {
  spots = [tab.bounding_box(first), tab.bounding_box(second)]
  tap_spot(tab, spots[0])
  wait(300ms)
  expect [tab.bounding_box(first), tab.bounding_box(second)] == spots
  tap_spot(tab, spots[1])
}

test "on an upright tablet, two digits can be tapped into a bead that has a strike" {
  set_time_limit(120s)
  screen = each((768, 1024), (820, 1180), (683, 900))
  tab = open_touch_screen("empress-2", screen)
  fill(tab, "AC=3 CE=2")
  for (name, second) in [("CH", "9"), ("CI", "2")] {
    strike(tab, "{name}=2")
    tap_both(tab, digit_key("1"), digit_key(second))
    expect [name, "AC", "CE"].flat_map(it => tab.texts(bead(it))) == ["1{second}", "3", "2"]
    tab.tap("Undo")
    expect tab.texts(bead(name)) == [""] and strikes(tab) == "2"
  }
}

test "on an upright tablet, two corners can be tapped just after Rule out" {
  tab = open_touch_screen("empress-2", (768, 1024))
  strike(tab, "CH=2")
  tap_both(tab, corner("B"), corner("D"))
  expect cuts(tab) == ["BD"]
}

// The least of each layout, and common phones, tablets and windows.
const screens: List<(Int, Int)> = [
  (320, 568), (375, 553), (390, 844), (567, 900), (568, 320), (667, 375), (1000, 479), (568, 480),
  (683, 900), (768, 1024), (853, 533), (1024, 1366), (896, 480), (1024, 768), (1366, 768),
  (1920, 1200),
]

// These are bare clicks, since `click` would scroll to its target.
test "on every screen, whatever the advice shows, a first digit moves no key and a first corner no corner" {
  set_time_limit(240s)
  tab = open_crowded(each(none, Text("CI")))
  (keys, corners) = (css(".pad button"), css(".knob"))
  for (width, height) in screens {
    tab.resize(width, height)
    for (name, digit) in [("CI", "1"), ("HJ", "1"), ("BJ", "1"), ("CH", "2")] {
      tab.fire_event(bead(name), "click")
      keys_before = tab.bounding_boxes(keys)
      tab.press(digit)
      expect (width, height, tab.bounding_boxes(keys)) == (width, height, keys_before)

      if name != "BJ" { tab.press("backspace") }
      corners_before = tab.bounding_boxes(corners)
      tab.fire_event(corner("B"), "click")
      expect (width, height, tab.bounding_boxes(corners)) == (width, height, corners_before)
    }
  }
}

test "on a tablet or a laptop, the panel holds a long refusal, eight strikes and the sums" {
  set_time_limit(120s)
  tab = open_crowded(each(none, Text("CI")))
  for (width, height) in [(683, 900), (768, 1024), (896, 480), (1024, 768), (1366, 768)] {
    tab.resize(width, height)
    fill(tab, "BJ=1")
    panel = tab.bounding_box(css(".talk"))
    for box in tab.bounding_boxes(css(".saying > *, .strikes button, .lens li")) {
      expect panel.y <= box.y and box.y + box.height <= panel.y + panel.height
    }
  }
}
