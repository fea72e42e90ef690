// How digits make up a number, on the page.
import test_tabs { BrowserTab, css, open_tab, wait }
import ./cursor { Digit }
import ./page_helpers { advice, bead, cut, cuts, digit_key, fill, frill }

with test_tabs

fn has_caret(tab: BrowserTab, name: Str) -> Bool {
  tab.is_visible(css(".cell[aria-label^='{name},'] .caret"))
}

test "the keypad types, and a slow second digit replaces the first on a small frill" {
  tab = open_tab("/")
  tab.click(bead("CF"))
  tab.click(digit_key("2"))
  wait(3s)
  tab.click(digit_key("3"))
  expect frill(tab) == ".4.2.2" + "33.33" + "2.2.4."
}

test "two digits make one number and one step, even if the first is refused" {
  tab = open_tab("/?slug=empress-2")
  fill(tab, "AD=12")
  expect tab.texts(bead("AD")) == ["12"] and cuts(tab) == []
  tab.click("Undo")
  expect tab.texts(bead("AD")) == [""] and tab.is_disabled("Undo")

  fill(tab, "BE=1 AD=1")
  expect advice(tab).ends_with("cross the cut BE. For 10 or more, just type the second digit.")
  tab.press("0")
  expect tab.texts(bead("AD")) == ["10"]
  tab.press("7")
  expect tab.texts(bead("AD")) == ["7"]
  tab.click("Undo")
  tab.click("Undo")
  expect tab.texts(bead("AD")) == [""] and tab.texts(bead("BE")) == ["1"]
}

test "typing a two-digit number over itself leaves nothing to redo" {
  tab = open_tab("/?slug=empress-2")
  fill(tab, "AD=12 AD=12")
  tab.press("control+y")
  expect tab.texts(bead("AD")) == ["12"] and cuts(tab) == []
}

test "a wrong guess can be followed to a number that's too large for the frill" {
  tab = open_tab("/?slug=ember-4")
  fill(tab, "CE=1 BF=15")
  expect tab.texts(bead("BF")) == ["15"] and cuts(tab) == ["CE"]
  expect tab.texts(css(".lens .holds .sum")).has("4×4 = 1×15+1")
  tab.click("Undo")
  expect tab.texts(bead("BF")) == [""] and tab.texts(bead("CE")) == ["1"]
}

test "11 isn't a cut, even if its first digit was refused, and a third digit begins again" {
  tab = open_tab("/?slug=ember-4")
  cut(tab, "AD")
  fill(tab, "BF=1")
  expect advice(tab).starts_with("A 1 in BF is a cut, and it would cross the cut AD.")
  expect has_caret(tab, "BF")
  tab.press("1")
  expect tab.texts(bead("BF")) == ["11"] and cuts(tab) == ["AD"]
  tab.press("3")
  expect tab.texts(bead("BF")) == ["3"]
}

test "on a small frill the caret goes after two seconds, and a digit then replaces the number" {
  tab = open_tab("/?slug=ember-4")
  fill(tab, "BF=1")
  expect has_caret(tab, "BF") and tab.count(css(".caret")) == 1
  wait(3s)
  expect not has_caret(tab, "BF")
  tab.press("3")
  expect tab.texts(bead("BF")) == ["3"] and cuts(tab) == []
}

test "on a large frill the caret waits, until a digit joins or the bead is chosen again" {
  tab = open_tab("/?slug=empress-2")
  fill(tab, "CH=1")
  wait(10s)
  expect has_caret(tab, "CH")
  tab.press("9")
  expect tab.texts(bead("CH")) == ["19"] and not has_caret(tab, "CH") and cuts(tab) == []
  fill(tab, "CE=1 CE=2")
  expect tab.texts(bead("CE")) == ["2"]
}

test "a given has no caret, and nor has a number once something else has been done" {
  tab = open_tab("/")
  fill(tab, "AC=1")
  expect tab.count(css(".caret")) == 0
  for key in ["backspace", "control+z", "escape", "enter", "right", "h"] {
    fill(tab, "CF=2")
    expect has_caret(tab, "CF")
    tab.press(key)
    expect tab.count(css(".caret")) == 0
  }
}

// A blank bead in a frill of each size, and the largest number that such a frill could hold.
table Blank | code: Str   | chord: Str | largest: Int {
  six       | "apricot-1" | "BD"       | 5
  seven     | "ember-4"   | "BF"       | 8
  eight     | "ghost-1"   | "CG"       | 13
  nine      | "aurora-1"  | "CG"       | 21
  ten       | "empress-2" | "CH"       | 34
}

// These are either side of two seconds.
table Pause | time: Duration {
  instant   | 0s
  short     | 1900ms
  long      | 2100ms
}

data Stroke { pause: Pause, chooses_again: Bool, is_on_keypad: Bool, digit: Digit }
type Strokes = List<Stroke> where it.size <= 6

test "digits at any pace make the numbers that the rule says, each as one step" (
  blank: Blank,
  strokes: Strokes,
) {
  set_time_limit(120s)
  tab = open_tab("/?slug={blank.code}")
  target = bead(blank.chord)
  tab.click(target)

  // `numbers` has what each step left in the bead, and `first` is a digit that's still by itself.
  var numbers: List<Text> = [""], before: List<Text> = [], first: Int? = none
  for stroke in strokes {
    wait(stroke.pause.time)
    if stroke.chooses_again {
      tab.click(target)
      first = none
    }

    is_quick = stroke.pause.time <= 2s
    expect has_caret(tab, blank.chord)
      == (first is some(tens) and (is_quick or 10 * tens <= blank.largest))

    key = "{stroke.digit}"
    if stroke.is_on_keypad { tab.click(digit_key(key)) } else { tab.press(key) }

    var typed: Int = stroke.digit
    if first is some(tens) and (is_quick or 10 * tens + typed <= blank.largest) {
      typed += 10 * tens
      numbers = copy before
    }

    first = if 1 <= typed <= 9 { typed } else { none }
    before = copy numbers
    if typed > 0 and numbers.last() != "{typed}" { numbers.push("{typed}") }
    expect tab.texts(target) == [numbers[numbers.size - 1]]
  }

  for number in reverse numbers {
    expect tab.texts(target) == [number] and tab.is_enabled("Undo") == (number != "")
    tab.press("control+z")
  }
}

test "a first digit that finishes the puzzle isn't joined" {
  tab = open_tab("/")
  fill(tab, "BD=1 BE=1 BF=1 CF=35")
  expect tab.texts(bead("CF")) == ["3"] and advice(tab).starts_with("Every diamond holds")
}
