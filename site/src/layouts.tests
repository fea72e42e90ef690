// How the page fits a screen. site/layouts.css names the layouts.
import json
import test_tabs { BoundingBox, BrowserTab, css, open_tab, wait }
import ./logbook { Logbook, Margin }
import ./page_helpers {
  advice, bead, corner, cut, cuts, digit_key, fill, middle, open_guide, open_touch_screen,
  open_with_save, strike, strikes, try_in,
}
import ./species { Species }

with test_tabs

// Opens empress-2 with six cuts in BJ's way and none in HJ's, and up to 99 strikes on a bead.
fn open_crowded(trial: Text?) -> BrowserTab {
  var logbook = Logbook {}, margin = Margin { trial }
  logbook.sheets["empress-2"] = Map.of(["AC", "AD", "AE", "AF", "AG", "AH"], it => (Text(it), 1))
  for (name, count) in [("HJ", 1), ("BJ", 8), ("CH", 99)] {
    margin.strikes[name] = List.filled_by(count, i => i + 1)
  }

  logbook.margins["empress-2"] = margin
  open_with_save("/?slug=empress-2", json.encode(logbook))
}

fn is_on_screen(box: BoundingBox, screen: (Int, Int)) -> Bool {
  0.0 <= box.x <= F64(screen.0) - box.width and 0.0 <= box.y <= F64(screen.1) - box.height
}

// These are all on screen, and none covers another.
fn expect_clear(boxes: [BoundingBox], screen: (Int, Int)) {
  for i, box in boxes {
    expect is_on_screen(box, screen) and boxes[..i].filter(other => other.overlaps(box)) == []
  }
}

// The advice's panel would cut off anything that ran out of it.
fn expect_inside_panel(tab: BrowserTab, selector: Str) {
  (panel, boxes) = (tab.bounding_box(css(".talk")), tab.bounding_boxes(css(selector)))
  expect not boxes.is_empty()
  for box in boxes {
    expect panel.y <= box.y and box.y + box.height <= panel.y + panel.height
  }
}

// The advice's words and their button show, clear of the keypad and "Not saved".
fn expect_words_whole(tab: BrowserTab, screen: (Int, Int)) {
  expect_clear(tab.bounding_boxes(css(".saying > *, .pad")), screen)
  expect_clear(tab.bounding_boxes(css(".saying > *, .unsaved")), screen)
  expect_inside_panel(tab, ".saying > *")
}

// Every bead, key and strike shows at once with the advice, and no control covers anything.
fn expect_one_screen(tab: BrowserTab, screen: (Int, Int)) {
  beads = tab.bounding_boxes(css(".cell .bead"))
  expect beads.filter(box => not is_on_screen(box, screen)) == []
  if screen.0 > screen.1 { expect beads.filter(box => box.width < 22.0) == [] }

  var seen = copy beads
  for box in tab.bounding_boxes(css(".pad button, .saying > *, .strikes button")) {
    expect is_on_screen(box, screen) and not seen.any(other => other.overlaps(box))
    seen.push(box)
  }

  expect_inside_panel(tab, ".saying")
  expect not tab.overflows_horizontally(css("html, .talk, .pad"))
}

// As `expect_one_screen`, with the diamonds' sums as well.
fn expect_sums_too(tab: BrowserTab, screen: (Int, Int)) {
  expect_one_screen(tab, screen)
  expect_inside_panel(tab, ".lens li, .strikes button")
  for box in tab.bounding_boxes(css(".lens li, .strikes button")) {
    expect not box.overlaps(tab.bounding_box(css(".pad")))
  }
}

fn tap_one_in(tab: BrowserTab, name: Str) {
  tab.scroll_by(css(".pad"), 0.0, -1000.0)
  for target in [bead(name), digit_key("1")] { tab.tap(target) }
}

// ---- Which screen gets which layout ----

test "the keypad has one row up to a width of 567, and two from 568" {
  tab = open_tab("/?slug=empress-2")
  for (width, rows) in [(567, 1), (568, 2)] {
    tab.resize(width, 900)
    tops = tab.bounding_boxes(css(".keypad button")).map(key => key.y.to_fixed(0))
    expect Set.of(tops).size == rows
  }
}

test "the advice is beside the frill up to a height of 479, and below it from 480" {
  tab = open_tab("/?slug=empress-2")
  for (height, is_beside) in [(479, true), (480, false)] {
    tab.resize(700, height)
    (slug, panel) = (tab.bounding_box(css(".frill")), tab.bounding_box(css(".talk")))
    expect (panel.x >= slug.x + slug.width) == is_beside
    expect (panel.y >= slug.y + slug.height) == not is_beside
  }
}

// status.stet has its own copy of the width at which the Upright layout ends.
test "the page scrolls to a refusal in the widest Upright layout, and not in Stacked" {
  (width, scrolls) = each((567, true), (700, false))
  tab = open_tab("/?slug=empress-2")
  tab.resize(width, 480)
  tab.click(bead("CH"))
  tab.scroll_by(css(".cell[tabindex='0']"), 0.0, -2000.0)
  before = tab.bounding_box(css(".saying"))
  expect before.y + before.height > 480.0
  tab.press("0")
  expect (tab.bounding_box(css(".saying")).y != before.y) == scrolls
}

// ---- What fits on a screen ----

// Among these widths are the least of each layout, and those of common phones.
test "at any width, nothing spills out of the page, a dialog or a part of one" {
  set_time_limit(120s)
  width = each(320, 360, 390, 568, 576, 768, 896)
  tab = open_tab("/?slug=empress-1")
  tab.resize(width, 640)
  tab.click("Hint")
  expect not tab.overflows_horizontally(css("html, .talk, .pad"))
  for key in ["t", "9", "r", "t"] { tab.press(key) }
  expect tab.is_visible("Rule out") and not tab.overflows_horizontally(css("html, .talk, .pad"))
  for title in ["How to play", "Field guide"] {
    tab.click(css("button", showing: title))
    expect not tab.overflows_horizontally(css("dialog, dialog section, dialog a"))
    tab.click("Close")
  }
}

test "in a frill of any size, each letter is clear and large enough to read" {
  set_time_limit(120s)
  tab = open_tab("/?slug={each("apricot", "ember", "ghost", "aurora", "empress")}-2")
  for (width, height) in [(1280, 800), (360, 740), (667, 375), (844, 390)] {
    tab.resize(width, height)
    others = tab.bounding_boxes(css(".lobe, .border, .cell"))
    for letter in tab.bounding_boxes(css(".slug .letter")) {
      expect others.filter(other => other.overlaps(letter)) == []
      expect letter.height >= 11.0 and 0.0 <= letter.x and letter.x + letter.width <= F64(width)
    }
  }
}

test "on a small phone, the guide's cards stay inside it" {
  tab = open_tab("/")
  tab.resize(320, 568)
  open_guide(tab)
  expect not tab.overflows_horizontally(css("dialog"))
}

test "on a phone, every bead and the keypad fit across the screen, and taps play" {
  tab = open_touch_screen("empress-1", (360, 740))
  expect not tab.overflows_horizontally(css("html"))
  for target in [bead("JB"), bead("IA"), "Erase", "Hint"] {
    box = tab.bounding_box(target)
    expect box.x >= 0.0 and box.x + box.width <= 360.0
  }

  tab.tap(bead("AC"))
  tab.tap(digit_key("4"))
  tab.tap(corner("A"))
  tab.tap(corner("D"))
  expect tab.texts(bead("AC")) == ["4"] and tab.texts(bead("AD")) == ["1"]
}

test "the word that progress was lost doesn't cover the keypad" {
  (width, height) = each((360, 640), (568, 320), (1280, 800))
  tab = open_tab("/")
  tab.resize(width, height)
  tab.store(:local, "logbook", "spoiled")
  tab.reload()
  expect not tab.bounding_box(css(".toast")).overlaps(tab.bounding_box(css(".pad")))
}

test "at 568 by 320, a puzzle opens with every bead and key on screen" {
  set_time_limit(120s)
  tab = open_touch_screen("empress-2", (568, 320))
  for species in Species.all {
    tab.visit("/?slug={species.name}-2")
    expect_clear(tab.bounding_boxes(css(".talk, .pad button")), (568, 320))
    panels = tab.bounding_boxes(css(".talk, .pad"))
    for box in tab.bounding_boxes(css(".cell .bead")) { expect_clear([box] + panels, (568, 320)) }
  }
}

test "on a sideways phone, a number can be tapped in with no scroll" {
  screen = each((844, 390), (667, 375))
  tab = open_touch_screen("empress-2", screen)
  tab.tap("Hint")
  before = tab.bounding_box(bead("CH"))
  for target in [bead("CH"), digit_key("1"), digit_key("9")] {
    expect is_on_screen(tab.bounding_box(target), screen)
    tab.tap(target)
    expect tab.bounding_box(bead("CH")) == before
  }

  expect tab.texts(bead("CH")) == ["19"]
}

test "on a sideways phone, any frill's beads, the controls and the advice share one screen" {
  set_time_limit(120s)
  tab = open_touch_screen("{each("apricot", "ember", "ghost", "aurora", "empress")}-2", (844, 390))
  tab.tap("Hint")
  for screen in [(844, 390), (667, 375), (740, 360), (932, 430)] {
    tab.resize(screen.0, screen.1)
    expect_one_screen(tab, screen)
  }
}

test "on a sideways phone, the longest advice shares one screen with the beads and the controls" {
  set_time_limit(120s)
  screen = each((844, 390), (667, 375))
  tab = open_touch_screen("apricot-1", screen)
  expect_one_screen(tab, screen)
  fill(tab, "BD=1")
  expect_one_screen(tab, screen)
  fill(tab, "BE=1 BF=1 CF=3")
  tab.tap(corner("A"))
  tab.scroll_by(css(".polygon"), 0.0, -1000.0)
  expect_one_screen(tab, screen)
}

test "on a sideways phone, the polygon is a scroll away, whole and uncovered" {
  screen = each((844, 390), (667, 375))
  tab = open_touch_screen("empress-2", screen)
  tab.scroll_by(css(".cell[tabindex='0']"), 0.0, 1000.0)
  polygon = tab.bounding_box(css(".polygon"))
  expect is_on_screen(polygon, screen)
  expect not tab.bounding_boxes(css(".talk, .pad")).any(panel => panel.overlaps(polygon))
  cut(tab, "AD")
  expect tab.texts(bead("AD")) == ["1"]
}

test "on a phone either way up, a trial's buttons and three strikes fit on the one screen" {
  set_time_limit(120s)
  screen = each((390, 844), (844, 390), (667, 375))
  tab = open_touch_screen("empress-2", screen)
  for digit in ["1", "2", "6"] {
    for target in [bead("AI"), "Try", digit_key(digit), "Rule out"] { tab.tap(target) }
  }

  tab.tap(bead("AI"))
  expect_sums_too(tab, screen)
  before = tab.bounding_box(bead("AI"))
  tab.tap("Try")
  expect ["Undo", "Hint", "Keep", "Drop", "Rule out"].all(label => tab.is_visible(label))
  expect strikes(tab) == "1 2 6" and tab.bounding_box(bead("AI")) == before
  expect_sums_too(tab, screen)

  tab.tap("Drop")
  tab.tap("Lift the strike on 2")
  expect strikes(tab) == "1 6"
}

test "on a phone either way up, eight strikes and a trial's longest advice fit on the one screen" {
  set_time_limit(120s)
  screen = each((390, 844), (667, 375))
  tab = open_touch_screen("empress-2", screen)
  strike(tab, "AI=2 AI=4 AI=5 AI=7 AI=8")
  for more in ["", "AI=10 AI=20 AI=99"] {
    strike(tab, more)
    try_in(tab, "CE=12")
    tab.tap(bead("AI"))
    expect advice(tab).starts_with("You’re trying CE = 12")
      and advice(tab).contains("It also counts")
    expect_sums_too(tab, screen)
    fill(tab, "BJ=6 EJ=1")
    tab.tap("Hint")
    expect advice(tab).contains("would cross") and strikes(tab).starts_with("2 4 5 7 8")
    expect_sums_too(tab, screen)
    tab.tap("Drop")
  }
}

// ---- The advice shows whole ----

test "on a phone either way up, Cut through and the names of seven cuts fit on the one screen" {
  set_time_limit(120s)
  screen = each((390, 844), (844, 390), (667, 375))
  tab = open_touch_screen("empress-2", screen)
  cut(tab, "AC AD AE AF AG AH AI")
  tap_one_in(tab, "BJ")
  expect advice(tab).contains("the cuts AC, AD, AE, AF, AG, AH and AI.")
  expect_sums_too(tab, screen)
  tab.tap("Cut through")
  expect cuts(tab) == ["BJ"]
}

// A seventh cut would give BJ a count, which hides its strikes.
test "on a phone either way up, eight strikes and a long refusal over pencil or ink fit the screen" {
  set_time_limit(120s)
  screen = each((390, 844), (667, 375))
  tab = open_touch_screen("empress-2", screen)
  strike(tab, "BJ=2 BJ=3 BJ=4 BJ=5 BJ=6 BJ=7 BJ=10 BJ=99")
  try_in(tab, "BJ")
  fill(tab, "AC=1 AD=1 AE=1 AF=1 AG=1 AH=1")
  tap_one_in(tab, "BJ")
  expect tab.is_visible("Cut through") and strikes(tab) == "2 3 4 5 6 7 10 99"
  expect_sums_too(tab, screen)

  for label in ["Keep", "Try"] { tab.tap(label) }
  tap_one_in(tab, "BJ")
  expect advice(tab).contains("AC is in ink")
  expect_sums_too(tab, screen)
}

test "on a phone, Cut through is on screen with its words after a cut on the polygon" {
  set_time_limit(120s)
  screen = each((390, 844), (360, 640), (667, 375))
  tab = open_touch_screen("empress-2", screen)
  fill(tab, "AC=1 AD=1 AE=1 AF=1 AG=1 AH=1 AI=1")
  tab.scroll_by(css(".pad"), 0.0, 1000.0)
  for letter in ["B", "J"] { tab.tap(corner(letter)) }
  pad = tab.bounding_box(css(".pad"))
  for box in [tab.bounding_box(css(".advice")), tab.bounding_box("Cut through")] {
    expect is_on_screen(box, screen) and not box.overlaps(pad)
  }
}

test "on the smallest phones, a refusal and Cut through show whole, after a 1 or two corners" {
  set_time_limit(120s)
  screen = each((568, 320), (375, 553), (360, 560), (320, 568))
  tab = open_touch_screen("empress-2", screen)
  cut(tab, "AC AD AE AF AG AH AI")
  tab.scroll_by(css(".pad"), 0.0, -1000.0)
  for target in [bead("BJ"), digit_key("1")] { tab.tap(target) }
  expect advice(tab).contains("the cuts AC, AD, AE, AF, AG, AH and AI. For 10")
  expect_words_whole(tab, screen)
  tab.tap("Cut through")
  expect cuts(tab) == ["BJ"]

  tab.tap("Undo")
  tab.scroll_by(css(".pad"), 0.0, 1000.0)
  for letter in ["B", "J"] { tab.tap(corner(letter)) }
  expect tab.is_visible("Cut through")
  expect_words_whole(tab, screen)
}

// Each of these gets a reply in words.
table Press | bead: Str | button: Str | words: Str {
  crossing  | "BJ"      | "1"         | "would cross"
  given     | "CG"      | "Erase"     | "is a given"
  zero      | "CH"      | "0"         | "at least 1"
  hint      | "CH"      | "Hint"      | ""
}

// These are bare clicks, since `click` would scroll to its target.
test "on any phone, however it's scrolled, the reply to a press shows whole and moves no key" {
  set_time_limit(240s)
  tab = open_crowded(each(none, Text("CI")))
  tab.set_storage_full(true)
  fill(tab, "HJ=2")
  tab.click("Dismiss")
  for screen in [(568, 320), (667, 375), (320, 553), (375, 553), (360, 640), (390, 844)] {
    tab.resize(screen.0, screen.1)
    for distance in [-2000.0, 2000.0] {
      for press in Press.all {
        tab.fire_event(bead(press.bead), "click")
        tab.scroll_by(css(".pad"), 0.0, distance)
        keys = tab.bounding_boxes(css(".pad button"))
        tab.fire_event(press.button, "click")
        expect advice(tab).contains(press.words)
        expect_words_whole(tab, screen)

        // A page's height needn't be a whole number of pixels, but how far it's scrolled is.
        for i, key in tab.bounding_boxes(css(".pad button")) {
          expect key.x == keys[i].x and (key.y - keys[i].y).abs() < 1.0
        }
      }
    }
  }
}

test "a refusal shows whole when it's repeated, or comes while the panel is scrolled" {
  set_time_limit(120s)
  screen = each((568, 320), (375, 553), (1366, 768))
  tab = open_crowded(none)
  tab.resize(screen.0, screen.1)
  tab.click(bead("CH"))
  for _ in 0..2 {
    tab.scroll_by(css(".talk"), 0.0, 100.0)
    tab.scroll_by(css(".pad"), 0.0, -2000.0)
    tab.press("0")
    expect_words_whole(tab, screen)
  }
}

test "a drag's refusal shows whole, though its first corner may then be under the keypad" {
  screen = (375, 553)
  tab = open_crowded(none)
  tab.resize(screen.0, screen.1)
  tab.scroll_by(css(".pad"), 0.0, 2000.0)
  tab.finger_down(css(".polygon"), 87.0, 119.7)
  tab.finger_move(css(".polygon"), -87.0, 119.7)
  tab.finger_up()
  expect advice(tab).starts_with("A 1 in EG")
  expect_words_whole(tab, screen)
}

test "on a tablet or a laptop, the panel holds a long refusal, eight strikes and the sums" {
  set_time_limit(120s)
  tab = open_crowded(each(none, Text("CI")))
  for (width, height) in [(683, 900), (768, 1024), (896, 480), (1024, 768), (1366, 768)] {
    tab.resize(width, height)
    fill(tab, "BJ=1")
    expect_inside_panel(tab, ".saying > *, .strikes button, .lens li")
  }
}

// ---- Nothing moves between two taps that belong together ----

// Taps the middle of a part of the screen, whatever is there by now.
fn tap_spot(tab: BrowserTab, spot: BoundingBox) {
  page = tab.bounding_box(css("html"))
  tab.finger_down(css("html"), spot.x + spot.width / 2.0, spot.y + spot.height / 2.0 - page.y)
  tab.finger_up()
}

fn tap_both(tab: BrowserTab, first: Str, second: Str) {
  spots = [tab.bounding_box(first), tab.bounding_box(second)]
  tap_spot(tab, spots[0])
  wait(300ms)
  expect [tab.bounding_box(first), tab.bounding_box(second)] == spots
  tap_spot(tab, spots[1])
}

test "on an upright tablet, two digits can be tapped into a bead that has a strike" {
  set_time_limit(120s)
  screen = each((768, 1024), (820, 1180), (683, 900))
  tab = open_touch_screen("empress-2", screen)
  fill(tab, "AC=3 CE=2")
  for (name, second) in [("CH", "9"), ("CI", "2")] {
    strike(tab, "{name}=2")
    tap_both(tab, digit_key("1"), digit_key(second))
    expect [name, "AC", "CE"].flat_map(it => tab.texts(bead(it))) == ["1{second}", "3", "2"]
    tab.tap("Undo")
    expect tab.texts(bead(name)) == [""] and strikes(tab) == "2"
  }
}

test "on an upright tablet, two corners can be tapped just after Rule out" {
  tab = open_touch_screen("empress-2", (768, 1024))
  strike(tab, "CH=2")
  tap_both(tab, corner("B"), corner("D"))
  expect cuts(tab) == ["BD"]
}

// The least of each layout, and common phones, tablets and windows.
const screens: List<(Int, Int)> = [
  (320, 568), (375, 553), (390, 844), (567, 900), (568, 320), (667, 375), (1000, 479), (568, 480),
  (683, 900), (768, 1024), (853, 533), (1024, 1366), (896, 480), (1024, 768), (1366, 768),
  (1920, 1200),
]

// These are bare clicks, since `click` would scroll to its target.
test "on every screen, whatever the advice shows, a first digit moves no key and a first corner no corner" {
  set_time_limit(240s)
  tab = open_crowded(each(none, Text("CI")))
  (keys, corners) = (css(".pad button"), css(".knob"))
  for (width, height) in screens {
    tab.resize(width, height)
    for (name, digit) in [("CI", "1"), ("HJ", "1"), ("BJ", "1"), ("CH", "2")] {
      tab.fire_event(bead(name), "click")
      keys_before = tab.bounding_boxes(keys)
      tab.press(digit)
      expect (width, height, tab.bounding_boxes(keys)) == (width, height, keys_before)

      if name != "BJ" { tab.press("backspace") }
      corners_before = tab.bounding_boxes(corners)
      tab.fire_event(corner("B"), "click")
      expect (width, height, tab.bounding_boxes(corners)) == (width, height, corners_before)
    }
  }
}

test "a stray digit between a cut's two taps moves no corner" {
  tab = open_touch_screen("empress-2", (375, 553))
  tab.scroll_by(css(".pad"), 0.0, 2000.0)
  tab.tap(corner("B"))
  before = tab.bounding_box(corner("F"))
  tab.tap(digit_key("1"))
  expect tab.bounding_box(corner("F")) == before
}

test "Cut through stays under the finger when the words stop asking for a second digit" {
  screen = each((390, 844), (667, 375))
  tab = open_touch_screen("ember-4", screen)
  fill(tab, "AC=1 AD=1 AE=1")
  tap_one_in(tab, "BF")
  expect advice(tab).ends_with("second digit.")
  before = tab.bounding_box("Cut through")
  wait(3s)
  expect advice(tab).ends_with("AE.") and tab.bounding_box("Cut through") == before
}

test "in a wide window, neither a trial nor a list of strikes moves the frill" {
  tab = open_tab("/?slug=empress-2")
  tab.resize(1280, 800)
  before = tab.bounding_box(css(".slug"))
  strike(tab, "AI=1 AI=2")
  expect (tab.bounding_box(css(".slug")).y - before.y).abs() < 1.0
  try_in(tab, "AI")
  expect (tab.bounding_box(css(".slug")).y - before.y).abs() < 1.0
}

// ---- The focus stays in sight ----

test "in a narrow window, Tab brings the first corner out from under the keypad" {
  tab = open_tab("/")
  tab.resize(360, 640)
  tab.click(bead("BD"))
  tab.press("tab")
  expect tab.is_focused(corner("A"))
  expect not tab.bounding_box(corner("A")).overlaps(tab.bounding_box(css(".pad")))
}

test "at any size, the keys never put the focus out of sight" {
  set_time_limit(120s)
  (width, height) = each((320, 256), (360, 640), (500, 400), (740, 360), (1280, 800))
  tab = open_tab("/?slug=empress-1")
  tab.resize(width, height)

  // These go down the frill, round the polygon and back, and up the frill again.
  for (key, times) in [("down", 7), ("tab", 10), ("shift+tab", 10), ("up", 6)] {
    for _ in 0..times {
      tab.press(key)
      focus = middle(tab, css(":focus"))
      expect 0.0 < focus.x < F64(width) and 0.0 < focus.y < F64(height)
      spot = BoundingBox { x: focus.x, y: focus.y, width: 1.0, height: 1.0 }
      expect not spot.overlaps(tab.bounding_box(css(".pad")))
    }
  }
}

test "the keypad takes the focus without scrolling the frill away" {
  tab = open_tab("/?slug=empress-1")
  tab.resize(360, 640)
  before = tab.bounding_box(bead("AC"))
  tab.focus(digit_key("1"))
  tab.press("tab")
  expect tab.bounding_box(bead("AC")) == before
}

test "on a short phone, Tab brings a strike out from under the keypad" {
  tab = open_tab("/?slug=empress-2")
  tab.resize(360, 600)
  strike(tab, "AI=2")
  tab.focus(corner("J"))
  tab.scroll_by(css(".pad"), 0.0, -1000.0)
  tab.press("tab")
  expect tab.is_focused("Lift the strike on 2")
  expect not tab.bounding_box(css(":focus")).overlaps(tab.bounding_box(css(".pad")))
}
