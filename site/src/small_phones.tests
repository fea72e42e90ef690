// The smallest screens that the page fits.
import test_tabs { BoundingBox, BrowserTab, css }
import ./play { advice, bead, corner, cut, cuts, digit_key, is_on_screen, open_touch_screen }

with test_tabs

// These are all on screen, and none covers another.
fn expect_clear(boxes: [BoundingBox], screen: (Int, Int)) {
  for i, box in boxes {
    expect is_on_screen(box, screen) and boxes[..i].filter(other => other.overlaps(box)) == []
  }
}

fn expect_words_whole(tab: BrowserTab, screen: (Int, Int)) {
  expect_clear(tab.bounding_boxes(css(".saying > *, .pad")), screen)
  panel = tab.bounding_box(css(".talk"))
  for box in tab.bounding_boxes(css(".saying > *")) {
    expect panel.y <= box.y and box.y + box.height <= panel.y + panel.height
  }
}

test "a refusal and Cut through show whole, after a typed 1 or two corners" {
  set_time_limit(120s)
  screen = each((568, 320), (375, 553), (360, 560), (320, 568))
  tab = open_touch_screen("empress-2", screen)
  cut(tab, "AC AD AE AF AG AH AI")
  tab.scroll_by(css(".pad"), 0.0, -1000.0)
  for target in [bead("BJ"), digit_key("1")] { tab.tap(target) }
  expect advice(tab).contains("the cuts AC, AD, AE, AF, AG, AH and AI. For 10")
  expect_words_whole(tab, screen)
  tab.tap("Cut through")
  expect cuts(tab) == ["BJ"]

  tab.tap("Undo")
  tab.scroll_by(css(".pad"), 0.0, 1000.0)
  for letter in ["B", "J"] { tab.tap(corner(letter)) }
  expect tab.is_visible("Cut through")
  expect_words_whole(tab, screen)
}

test "at 568 by 320, a puzzle opens with every bead and key on screen" {
  set_time_limit(120s)
  tab = open_touch_screen("{each("empress", "aurora", "ghost", "ember", "apricot")}-2", (568, 320))
  expect_clear(tab.bounding_boxes(css(".talk, .pad button")), (568, 320))
  panels = tab.bounding_boxes(css(".talk, .pad"))
  for box in tab.bounding_boxes(css(".cell .bead")) { expect_clear([box] + panels, (568, 320)) }
}
