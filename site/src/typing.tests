// How digits make up a number, on the page.
import test_tabs { BrowserTab, css, open_tab, wait }
import ./play { advice, bead, chords, cut, fill }

with test_tabs

fn cuts(tab: BrowserTab) -> List<Text> { chords(tab, ".polygon .cut") }

test "a trial can be followed to a number that's too large for the frill" {
  tab = open_tab("/?slug=ember-4")
  fill(tab, "CE=1 BF=15")
  expect tab.texts(bead("BF")) == ["15"] and cuts(tab) == ["CE"]
  expect tab.texts(css(".lens .holds .sum")).has("4×4 = 1×15+1")
  tab.click("Undo")
  expect tab.texts(bead("BF")) == [""] and tab.texts(bead("CE")) == ["1"]
}

test "11 isn't a cut, even if its first digit was refused, and a third digit begins again" {
  tab = open_tab("/?slug=ember-4")
  cut(tab, "AD")
  fill(tab, "BF=1")
  expect advice(tab).starts_with("A 1 in BF is a cut, and it would cross the cut AD.")
  tab.press("1")
  expect tab.texts(bead("BF")) == ["11"] and cuts(tab) == ["AD"]
  tab.press("3")
  expect tab.texts(bead("BF")) == ["3"]
}
