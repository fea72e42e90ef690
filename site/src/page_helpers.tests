// What tests share to open the page, play on it and read it back.
import json
import test_tabs { BrowserTab, css, open_blank_tab }
import ./geometry { Point }
import ./logbook { Logbook }
import ./polygon { diagonals }

pub fn open_touch_screen(code: Str, screen: (Int, Int)) -> BrowserTab {
  tab = open_blank_tab()
  tab.add_touch_screen()
  tab.resize(screen.0, screen.1)
  tab.visit("/?slug={code}")
  tab
}

// Opens an address in a browser that has this text as its saved logbook.
pub fn open_with_save(address: Str, text: Str) -> BrowserTab {
  tab = open_blank_tab()
  tab.store(:local, "logbook", text)
  tab.visit(address)
  tab
}

pub fn saved_logbook(tab: BrowserTab) -> Logbook {
  json.decode<Logbook>(tab.stored(:local, "logbook") else panic("nothing is saved"))
}

pub fn open_guide(tab: BrowserTab) { tab.click(css("button", showing: "Field guide")) }

// Goes to a species such as "mint" by the field guide, so that the page isn't loaded again.
pub fn choose_species(tab: BrowserTab, name: Str) {
  open_guide(tab)
  tab.click(css("[data-species={name}]"))
}

// How many species have been found, as in "1/16".
pub fn found(tab: BrowserTab) -> Text { tab.texts(css(".masthead .badge")).join("") }

// The keypad's key for a digit.
pub fn digit_key(digit: Str) -> Text { css(".keypad button", text: digit) }

// The bead with a name such as "AC", whatever number it has.
pub fn bead(name: Str) -> Text { css(".cell[aria-label^='{name},']") }

// Types entries such as "AC=1 BE=12" on the keyboard.
pub fn fill(tab: BrowserTab, entries: Str) {
  for entry in entries.words() {
    text = entry.utf8_lossy()
    tab.click(bead(text[..2]))
    for digit in text[3..].chars { tab.press("{digit}") }
  }
}

// Finishes apricot-1, by its three cuts and the one number that no corner then counts. Its answer
// is at the top of app.tests.
pub fn finish_apricot(tab: BrowserTab) { fill(tab, "BD=1 BE=1 BF=1 CF=3") }

// Opens a trial on a bead such as "AC", or opens it and types a guess such as "AC=12".
pub fn try_in(tab: BrowserTab, entry: Str) {
  (name, guess) = entry.cut('=')
  tab.click(bead(name))
  tab.click("Try")
  for digit in (guess else "").chars { tab.press("{digit}") }
}

// Tries and rules out entries such as "AC=1 BE=12".
pub fn strike(tab: BrowserTab, entries: Str) {
  for entry in entries.words() {
    try_in(tab, entry.utf8_lossy())
    tab.click("Rule out")
  }
}

// The strikes that are listed for the chosen bead.
pub fn strikes(tab: BrowserTab) -> Text { tab.texts(css(".strikes button")).join(" ") }

// The inner rows from left to right and top to bottom, with a dot for each blank.
pub fn frill(tab: BrowserTab) -> Text {
  tab.texts(css(".cell")).map(text => if text == "" { "." } else { text }).join("")
}

pub fn advice(tab: BrowserTab) -> Text { tab.texts(css(".advice")).join("") }

pub fn corner(letter: Str) -> Text { css(".knob[aria-label^='Corner {letter}']") }

// Clicks both ends of chords such as "AC AD".
pub fn cut(tab: BrowserTab, names: Str) {
  for letter in names.replace(" ", "").chars { tab.click(corner("{letter}")) }
}

// The names of the polygon's lines that match a selector.
pub fn chords(tab: BrowserTab, selector: Str) -> List<Text> {
  names = diagonals(10).map(chord => chord.name())
  names.filter(name => tab.count(css("{selector}[data-chord={name}]")) > 0)
}

pub fn cuts(tab: BrowserTab) -> List<Text> { chords(tab, ".polygon .cut") }

// The names of the beads that match a selector, leaving out their twins.
pub fn beads(tab: BrowserTab, selector: Str) -> List<Text> {
  names = diagonals(10).map(chord => chord.name())
  names.filter(name => tab.count(css("{selector}[aria-label^='{name},']")) > 0)
}

// When the player comes back from another window, the browser gives the focus again to whatever had
// it.
pub fn look_away(tab: BrowserTab) {
  if tab.count(css(":focus")) > 0 { tab.fire_event(css(":focus"), "focus") }
}

pub fn middle(tab: BrowserTab, target: Str) -> Point {
  box = tab.bounding_box(target)
  Point { x: box.x + box.width / 2.0, y: box.y + box.height / 2.0 }
}
