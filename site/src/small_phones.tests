// The smallest screens that the page fits.
import test_tabs { BoundingBox, BrowserTab, css }
import ./play {
  advice, bead, corner, cut, cuts, digit_key, fill, is_on_screen, open_crowded, open_touch_screen,
}
import ./species { Species }

with test_tabs

// These are all on screen, and none covers another.
fn expect_clear(boxes: [BoundingBox], screen: (Int, Int)) {
  for i, box in boxes {
    expect is_on_screen(box, screen) and boxes[..i].filter(other => other.overlaps(box)) == []
  }
}

fn expect_words_whole(tab: BrowserTab, screen: (Int, Int)) {
  expect_clear(tab.bounding_boxes(css(".saying > *, .pad")), screen)
  expect_clear(tab.bounding_boxes(css(".saying > *, .unsaved")), screen)
  panel = tab.bounding_box(css(".talk"))
  for box in tab.bounding_boxes(css(".saying > *")) {
    expect panel.y <= box.y and box.y + box.height <= panel.y + panel.height
  }
}

test "a refusal and Cut through show whole, after a typed 1 or two corners" {
  set_time_limit(120s)
  screen = each((568, 320), (375, 553), (360, 560), (320, 568))
  tab = open_touch_screen("empress-2", screen)
  cut(tab, "AC AD AE AF AG AH AI")
  tab.scroll_by(css(".pad"), 0.0, -1000.0)
  for target in [bead("BJ"), digit_key("1")] { tab.tap(target) }
  expect advice(tab).contains("the cuts AC, AD, AE, AF, AG, AH and AI. For 10")
  expect_words_whole(tab, screen)
  tab.tap("Cut through")
  expect cuts(tab) == ["BJ"]

  tab.tap("Undo")
  tab.scroll_by(css(".pad"), 0.0, 1000.0)
  for letter in ["B", "J"] { tab.tap(corner(letter)) }
  expect tab.is_visible("Cut through")
  expect_words_whole(tab, screen)
}

test "at 568 by 320, a puzzle opens with every bead and key on screen" {
  set_time_limit(120s)
  tab = open_touch_screen("empress-2", (568, 320))
  for species in Species.all {
    tab.visit("/?slug={species.name}-2")
    expect_clear(tab.bounding_boxes(css(".talk, .pad button")), (568, 320))
    panels = tab.bounding_boxes(css(".talk, .pad"))
    for box in tab.bounding_boxes(css(".cell .bead")) { expect_clear([box] + panels, (568, 320)) }
  }
}

// Each of these gets a reply in words.
table Press | bead: Str | button: Str | words: Str {
  crossing  | "BJ"      | "1"         | "would cross"
  given     | "CG"      | "Erase"     | "is a given"
  zero      | "CH"      | "0"         | "at least 1"
  hint      | "CH"      | "Hint"      | ""
}

// These are bare clicks, since `click` would scroll to its target.
test "on any phone, however it's scrolled, the reply to a press shows whole and moves no key" {
  set_time_limit(240s)
  tab = open_crowded(each(none, Text("CI")))
  tab.set_storage_full(true)
  fill(tab, "HJ=2")
  tab.click("Dismiss")
  for screen in [(568, 320), (667, 375), (320, 553), (375, 553), (360, 640), (390, 844)] {
    tab.resize(screen.0, screen.1)
    for distance in [-2000.0, 2000.0] {
      for press in Press.all {
        tab.fire_event(bead(press.bead), "click")
        tab.scroll_by(css(".pad"), 0.0, distance)
        keys = tab.bounding_boxes(css(".pad button"))
        tab.fire_event(press.button, "click")
        expect advice(tab).contains(press.words)
        expect_words_whole(tab, screen)

        // A page's height needn't be a whole number of pixels, but how far it's scrolled is.
        for i, key in tab.bounding_boxes(css(".pad button")) {
          expect key.x == keys[i].x and (key.y - keys[i].y).abs() < 1.0
        }
      }
    }
  }
}

test "so does a refusal that's repeated, or that comes while the panel is scrolled" {
  set_time_limit(120s)
  screen = each((568, 320), (375, 553), (1366, 768))
  tab = open_crowded(none)
  tab.resize(screen.0, screen.1)
  tab.click(bead("CH"))
  for _ in 0..2 {
    tab.scroll_by(css(".talk"), 0.0, 100.0)
    tab.scroll_by(css(".pad"), 0.0, -2000.0)
    tab.press("0")
    expect_words_whole(tab, screen)
  }
}

test "so does the refusal of a drag, whose first corner may then be under the keypad" {
  screen = (375, 553)
  tab = open_crowded(none)
  tab.resize(screen.0, screen.1)
  tab.scroll_by(css(".pad"), 0.0, 2000.0)
  tab.finger_down(css(".polygon"), 87.0, 119.7)
  tab.finger_move(css(".polygon"), -87.0, 119.7)
  tab.finger_up()
  expect advice(tab).starts_with("A 1 in EG")
  expect_words_whole(tab, screen)
}

test "a stray digit between a cut's two taps moves no corner" {
  tab = open_touch_screen("empress-2", (375, 553))
  tab.scroll_by(css(".pad"), 0.0, 2000.0)
  tab.tap(corner("B"))
  before = tab.bounding_box(corner("F"))
  tab.tap(digit_key("1"))
  expect tab.bounding_box(corner("F")) == before
}
