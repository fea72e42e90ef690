// A save that's damaged while tabs are open.
import test_tabs { BrowserTab, css, open_tab }
import ./play { bead, cut, cuts, fill, try_in }

with test_tabs

const fresh_start = "Your saved progress couldn’t be read, so the game has started afresh."

// Takes the last five characters off the saved logbook.
fn cut_short(tab: BrowserTab, is_heard: Bool = true) {
  text = tab.stored(:local, "logbook") else panic("nothing is saved")
  tab.store(:local, "logbook", text[..max(text.size - 5, 0)], is_heard: is_heard)
}

fn found(tab: BrowserTab) -> Text { tab.texts(css(".masthead .badge")).join("") }

fn labels(tab: BrowserTab, names: [Str]) -> List<Text> {
  names.filter_map(name => tab.attribute(bead(name), "aria-label"))
}

test "an open tab keeps its progress when another starts afresh, and so does that one" {
  tab = open_tab("/")
  fill(tab, "BD=1 BE=1 BF=1 CF=3")
  tab.visit("/?slug=ember-4")
  cut(tab, "AD BD")
  try_in(tab, "CG=3")
  cut_short(tab, is_heard: each(true, false))
  other = open_tab("/?slug=mint-1")
  expect other.is_visible(fresh_start)
  cut(other, "AC")
  expect cuts(tab) == ["AD", "BD"] and labels(tab, ["CG"]) == ["CG, pencil 3, on trial"]
  expect found(tab) == "1/16" and tab.is_enabled("Undo")

  fill(tab, "AE=3")
  for it in [tab, other] {
    it.reload()
    expect found(it) == "1/16"
  }

  expect cuts(other).has("AC") and cuts(tab) == ["AD", "BD"]
  expect labels(tab, ["CG", "AE"]) == ["CG, pencil 3, on trial", "AE, pencil 3"]
}

test "Start over in another tab isn't taken for damage" {
  (tab, other) = (open_tab("/?slug=ember-4"), open_tab("/?slug=ember-4"))
  cut(tab, "AD")
  other.click("Start over")
  expect cuts(tab) == [] and cuts(other) == []
  fill(tab, "CG=3")
  for it in [tab, other] {
    it.reload()
    expect it.texts(bead("CG")) == ["3"] and cuts(it) == []
  }
}

test "nor is clearing the browser's storage" {
  tab = open_tab("/?slug=ember-4")
  cut(tab, "AD")
  tab.store(:local, "logbook", none)
  expect cuts(tab) == [] and tab.stored(:local, "logbook") is none
}
