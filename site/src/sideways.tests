// A phone that's held sideways.
import test_tabs { BoundingBox, BrowserTab, css, open_blank_tab }
import ./play { bead }

with test_tabs

fn open_sideways(code: Str, screen: (Int, Int)) -> BrowserTab {
  tab = open_blank_tab()
  tab.add_touch_screen()
  tab.resize(screen.0, screen.1)
  tab.visit("/?slug={code}")
  tab
}

fn is_on_screen(box: BoundingBox, screen: (Int, Int)) -> Bool {
  0.0 <= box.x <= F64(screen.0) - box.width and 0.0 <= box.y <= F64(screen.1) - box.height
}

test "a number can be tapped in with no scroll" {
  screen = each((844, 390), (667, 375))
  tab = open_sideways("empress-2", screen)
  tab.tap("Hint")
  before = tab.bounding_box(bead("CH"))
  for target in [bead("CH"), css(".keypad button", text: "1"), css(".keypad button", text: "9")] {
    expect is_on_screen(tab.bounding_box(target), screen)
    tab.tap(target)
    expect tab.bounding_box(bead("CH")) == before
  }

  expect tab.texts(bead("CH")) == ["19"]
}
