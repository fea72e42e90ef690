// No key and no corner moves between two taps that belong together. These play empress-2.
import test_tabs { BoundingBox, BrowserTab, css, wait }
import ./play { bead, corner, cuts, digit_key, fill, open_touch_screen, strike, strikes }

with test_tabs

// Taps the middle of a part of the screen, whatever is there by now.
fn tap_spot(tab: BrowserTab, spot: BoundingBox) {
  page = tab.bounding_box(css("html"))
  tab.finger_down(css("html"), spot.x + spot.width / 2.0, spot.y + spot.height / 2.0 - page.y)
  tab.finger_up()
}

fn tap_both(tab: BrowserTab, first: Str, second: Str) {
  spots = [tab.bounding_box(first), tab.bounding_box(second)]
  tap_spot(tab, spots[0])
  wait(300ms)
  expect [tab.bounding_box(first), tab.bounding_box(second)] == spots
  tap_spot(tab, spots[1])
}

test "on an upright tablet, two digits can be tapped into a bead that has a strike" {
  set_time_limit(120s)
  screen = each((768, 1024), (820, 1180), (683, 900))
  tab = open_touch_screen("empress-2", screen)
  fill(tab, "AC=3 CE=2")
  for (name, second) in [("CH", "9"), ("CI", "2")] {
    strike(tab, "{name}=2")
    tap_both(tab, digit_key("1"), digit_key(second))
    expect [name, "AC", "CE"].flat_map(it => tab.texts(bead(it))) == ["1{second}", "3", "2"]
    tab.tap("Undo")
    expect tab.texts(bead(name)) == [""] and strikes(tab) == "2"
  }
}

test "on an upright tablet, two corners can be tapped just after Rule out" {
  tab = open_touch_screen("empress-2", (768, 1024))
  strike(tab, "CH=2")
  tap_both(tab, corner("B"), corner("D"))
  expect cuts(tab) == ["BD"]
}
