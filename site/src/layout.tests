import test_tabs { BoundingBox, BrowserTab, css, open_tab }
import ./play { bead, corner, strike, try_in }

fn middle(tab: BrowserTab, target: Str) -> Point {
  box = tab.bounding_box(target)
  Point { x: box.x + box.width / 2.0, y: box.y + box.height / 2.0 }
}

test "a diamond's outline goes round its left, top, right and bottom" {
  expected = [on_slug(7, 3, 3), on_slug(7, 4, 2), on_slug(7, 5, 3), on_slug(7, 4, 4)]
  expect diamond_outline(7, Place { start: 0, span: 3 }) == outline(expected)
}

test "each letter is over its corner's count, and the rows are staggered" with test_tabs {
  tab = open_tab("/")
  for (letter, name) in [("A", "FB"), ("B", "AC"), ("F", "EA")] {
    (label, count) = (middle(tab, css(".slug .letter", text: letter)), middle(tab, bead(name)))
    expect (label.x - count.x).abs() < 2.0 and label.y < count.y
  }

  (left, right) = (middle(tab, bead("AD")), middle(tab, bead("BE")))
  (top, bottom) = (middle(tab, bead("BD")), middle(tab, bead("AE")))
  expect left.x < top.x < right.x and (top.x - bottom.x).abs() < 1.0
  expect top.y < left.y < bottom.y and top.y < right.y < bottom.y
}

test "empress-2's B, H and I don't touch the petals" with test_tabs {
  tab = open_tab("/?slug=empress-2")
  for letter in ["B", "H", "I"] {
    box = tab.bounding_box(css(".slug .letter", text: letter))
    expect not tab.bounding_boxes(css(".lobe")).any(petal => petal.overlaps(box))
  }
}

test "in a frill of any size, each letter is clear and large enough to read" with test_tabs {
  set_time_limit(120s)
  tab = open_tab("/?slug={each("apricot", "ember", "ghost", "aurora", "empress")}-2")
  for (width, height) in [(1280, 800), (360, 740), (667, 375), (844, 390)] {
    tab.resize(width, height)
    others = tab.bounding_boxes(css(".lobe, .border, .cell"))
    for letter in tab.bounding_boxes(css(".slug .letter")) {
      expect others.filter(other => other.overlaps(letter)) == []
      expect letter.height >= 11.0 and 0.0 <= letter.x and letter.x + letter.width <= F64(width)
    }
  }
}

test "a chosen bead shows its diagonal, its corner and its diamonds' numbers" with test_tabs {
  tab = open_tab("/")
  tab.click(bead("BD"))
  expect tab.attribute(css(".chosen"), "d") == "M128.2,-74.0 0.0,148.0"
  expect tab.count(css(".knob.linked")) == 1
  expect tab.attribute(css(".knob.linked"), "aria-label") == "Corner C, has 1 piece"

  spots = ["[x='-26']", "[x='26']", "[y='-26']", "[y='26']"]
  expect spots.flat_map(spot => tab.texts(css(".lens li:first-child text{spot}")))
    == ["4", "?", "1", "3"]
}

test "in a narrow window, Tab brings the first corner out from under the keypad" with test_tabs {
  tab = open_tab("/")
  tab.resize(360, 640)
  tab.click(bead("BD"))
  tab.press("tab")
  expect tab.is_focused(corner("A"))
  expect not tab.bounding_box(corner("A")).overlaps(tab.bounding_box(css(".pad")))
}

test "at any size, the keys never put the focus out of sight" with test_tabs {
  set_time_limit(120s)
  (width, height) = each((320, 256), (360, 640), (500, 400), (740, 360), (1280, 800))
  tab = open_tab("/?slug=empress-1")
  tab.resize(width, height)

  // These go down the frill, round the polygon and back, and up the frill again.
  for (key, times) in [("down", 7), ("tab", 10), ("shift+tab", 10), ("up", 6)] {
    for _ in 0..times {
      tab.press(key)
      focus = middle(tab, css(":focus"))
      expect 0.0 < focus.x < F64(width) and 0.0 < focus.y < F64(height)
      spot = BoundingBox { x: focus.x, y: focus.y, width: 1.0, height: 1.0 }
      expect not spot.overlaps(tab.bounding_box(css(".pad")))
    }
  }
}

// These widths are the least of each layout, and those of common phones.
test "at any width, nothing spills out of the page, a dialog or a part of one" with test_tabs {
  set_time_limit(120s)
  width = each(320, 360, 390, 568, 576, 768, 896)
  tab = open_tab("/?slug=empress-1")
  tab.resize(width, 640)
  tab.click("Hint")
  expect not tab.overflows_horizontally(css("html, .talk, .pad"))
  for key in ["t", "9", "r", "t"] { tab.press(key) }
  expect tab.is_visible("Rule out") and not tab.overflows_horizontally(css("html, .talk, .pad"))
  for title in ["How to play", "Field guide"] {
    tab.click(css("button", showing: title))
    expect not tab.overflows_horizontally(css("dialog, dialog section, dialog a"))
    tab.click("Close")
  }
}

test "the word that progress was lost doesn't cover the keypad" with test_tabs {
  (width, height) = each((360, 640), (568, 320), (1280, 800))
  tab = open_tab("/")
  tab.resize(width, height)
  tab.store(:local, "logbook", "spoiled")
  tab.reload()
  expect not tab.bounding_box(css(".toast")).overlaps(tab.bounding_box(css(".pad")))
}

test "the keypad takes the focus without scrolling the frill away" with test_tabs {
  tab = open_tab("/?slug=empress-1")
  tab.resize(360, 640)
  before = tab.bounding_box(bead("AC"))
  tab.focus(css(".keypad button", text: "1"))
  tab.press("tab")
  expect tab.bounding_box(bead("AC")) == before
}

test "in a wide window, neither a trial nor a list of strikes moves the frill" with test_tabs {
  tab = open_tab("/?slug=empress-2")
  tab.resize(1280, 800)
  before = tab.bounding_box(css(".slug"))
  strike(tab, "AI=1 AI=2")
  expect (tab.bounding_box(css(".slug")).y - before.y).abs() < 1.0
  try_in(tab, "AI")
  expect (tab.bounding_box(css(".slug")).y - before.y).abs() < 1.0
}

test "on a short phone, Tab brings a strike out from under the keypad" with test_tabs {
  tab = open_tab("/?slug=empress-2")
  tab.resize(360, 600)
  strike(tab, "AI=2")
  tab.focus(corner("J"))
  tab.scroll_by(css(".pad"), 0.0, -1000.0)
  tab.press("tab")
  expect tab.is_focused("Lift the strike on 2")
  expect not tab.bounding_box(css(":focus")).overlaps(tab.bounding_box(css(".pad")))
}

test "the keypad has one row up to a width of 567, and two from 568" with test_tabs {
  tab = open_tab("/?slug=empress-2")
  for (width, rows) in [(567, 1), (568, 2)] {
    tab.resize(width, 900)
    tops = tab.bounding_boxes(css(".keypad button")).map(key => key.y.to_fixed(0))
    expect Set.of(tops).size == rows
  }
}

test "the advice is beside the frill up to a height of 479, and below it from 480" with test_tabs {
  tab = open_tab("/?slug=empress-2")
  for (height, is_beside) in [(479, true), (480, false)] {
    tab.resize(700, height)
    (slug, panel) = (tab.bounding_box(css(".frill")), tab.bounding_box(css(".talk")))
    expect (panel.x >= slug.x + slug.width) == is_beside
    expect (panel.y >= slug.y + slug.height) == not is_beside
  }
}

// status.stet has its own copy of the width at which the Upright layout ends.
test "the page scrolls to a refusal in the widest Upright layout, and not in Stacked"
    with test_tabs {
  (width, scrolls) = each((567, true), (700, false))
  tab = open_tab("/?slug=empress-2")
  tab.resize(width, 480)
  tab.click(bead("CH"))
  tab.scroll_by(css(".cell[tabindex='0']"), 0.0, -2000.0)
  before = tab.bounding_box(css(".saying"))
  expect before.y + before.height > 480.0
  tab.press("0")
  expect (tab.bounding_box(css(".saying")).y != before.y) == scrolls
}
