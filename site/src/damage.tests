// A save that's damaged while tabs are open.
import json
import test_tabs { BrowserTab, css, open_blank_tab, open_tab }
import ./logbook { Logbook }
import ./play { bead, cut, cuts, fill, try_in }

with test_tabs

const fresh_start = "Your saved progress couldn’t be read, so the game has started afresh."

// Takes the last five characters off the saved logbook.
fn cut_short(tab: BrowserTab, is_heard: Bool = true) {
  text = tab.stored(:local, "logbook") else panic("nothing is saved")
  tab.store(:local, "logbook", text[..max(text.size - 5, 0)], is_heard: is_heard)
}

fn found(tab: BrowserTab) -> Text { tab.texts(css(".masthead .badge")).join("") }

fn labels(tab: BrowserTab, names: [Str]) -> List<Text> {
  names.filter_map(name => tab.attribute(bead(name), "aria-label"))
}

test "an open tab keeps its progress when another starts afresh, and so does that one" {
  tab = open_tab("/")
  fill(tab, "BD=1 BE=1 BF=1 CF=3")
  tab.visit("/?slug=ember-4")
  cut(tab, "AD BD")
  try_in(tab, "CG=3")
  cut_short(tab, is_heard: each(true, false))
  other = open_tab("/?slug=mint-1")
  expect other.is_visible(fresh_start)
  cut(other, "AC")
  expect cuts(tab) == ["AD", "BD"] and labels(tab, ["CG"]) == ["CG, pencil 3, on trial"]
  expect found(tab) == "1/16" and tab.is_enabled("Undo")

  fill(tab, "AE=3")
  for it in [tab, other] {
    it.reload()
    expect found(it) == "1/16"
  }

  expect cuts(other).has("AC") and cuts(tab) == ["AD", "BD"]
  expect labels(tab, ["CG", "AE"]) == ["CG, pencil 3, on trial", "AE, pencil 3"]
}

test "Start over in another tab isn't taken for damage" {
  (tab, other) = (open_tab("/?slug=ember-4"), open_tab("/?slug=ember-4"))
  cut(tab, "AD")
  other.click("Start over")
  expect cuts(tab) == [] and cuts(other) == []
  fill(tab, "CG=3")
  for it in [tab, other] {
    it.reload()
    expect it.texts(bead("CG")) == ["3"] and cuts(it) == []
  }
}

test "nor is clearing the browser's storage" {
  tab = open_tab("/?slug=ember-4")
  cut(tab, "AD")
  tab.store(:local, "logbook", none)
  expect cuts(tab) == [] and tab.stored(:local, "logbook") is none
}

// apricot-1 is finished, and ember-4 has the cut AD.
fn tab_with_progress() -> BrowserTab {
  tab = open_tab("/")
  fill(tab, "BD=1 BE=1 BF=1 CF=3")
  tab.visit("/?slug=ember-4")
  cut(tab, "AD")
  tab
}

test "what was lost is saved again at once, so the first tab can be closed" {
  tab = tab_with_progress()
  cut_short(tab)
  other = open_tab("/?slug=ember-4")
  expect not tab.is_visible("Not saved") and other.stored(:local, "logbook.unread") is not none
  tab.close()
  other.reload()
  expect cuts(other) == ["AD"] and found(other) == "1/16"
}

test "a tab that missed the fresh start takes its boards and finds, even an emptied board" {
  (sheet, expected) = each((`{"BD":1}`, "BD"), ("\{}", ""))
  tab = tab_with_progress()
  text = `{"sheets":{"ember-4":` + sheet + `},"sightings":{"apricot":{"serials":[2]}}}`
  tab.store(:local, "logbook", text, is_heard: false)
  fill(tab, "CG=3")
  tab.reload()
  expect cuts(tab).join("") == expected
  tab.click(css("button", showing: "Field guide"))
  expect tab.texts(css("[data-species=apricot] small")) == ["2 solved"]
}

test "if there's no room to save it again, it's marked until a move does" {
  tab = tab_with_progress()
  tab.set_storage_full(true)
  for text in [Text("\{}"), "spoiled"] {
    tab.store(:local, "logbook", text)
    expect tab.is_visible("Not saved") and cuts(tab) == ["AD"] and found(tab) == "1/16"
  }

  tab.set_storage_full(false)
  fill(tab, "CG=3")
  expect not tab.is_visible("Not saved")
  tab.reload()
  expect cuts(tab) == ["AD"] and found(tab) == "1/16"
}

test "clearing storage after damage doesn't cost what was marked as not saved" {
  tab = tab_with_progress()
  cut_short(tab)
  expect tab.is_visible("Not saved")
  tab.store(:local, "logbook", none)
  expect cuts(tab) == ["AD"] and found(tab) == "1/16" and tab.is_visible("Not saved")
}

test "typing a number over itself doesn't pass for a save" {
  tab = open_tab("/")
  fill(tab, "BD=2")
  cut_short(tab, is_heard: each(true, false))
  fill(tab, "BD=2")
  expect tab.is_visible("Not saved")
  fill(tab, "BD=3")
  expect not tab.is_visible("Not saved")
}

test "an unsaved move outlasts damage, and another tab's saving the board from before it" {
  (tab, other) = (tab_with_progress(), open_tab("/?slug=mint-1"))
  tab.set_storage_full(true)
  cut(tab, "BD")
  tab.store(:local, "logbook", "\{}")
  tab.set_storage_full(false)
  cut(other, "AC")
  expect cuts(tab) == ["AD", "BD"] and tab.is_visible("Not saved")
}

test "opening a puzzle saves over damage, with no move made" {
  tab = open_tab("/?slug=ember-1")
  cut(tab, "AC")
  cut_short(tab)
  expect tab.is_visible("Not saved")
  tab.click(css("button", showing: "Field guide"))
  tab.click(css("[data-species=mint]"))
  expect tab.address() == "/?slug=mint-1" and not tab.is_visible("Not saved")
  tab.visit("/?slug=ember-1")
  expect cuts(tab) == ["AC"] and not tab.is_visible(fresh_start)
}

test "clearing storage after a failed save keeps the unsaved board, and no other" {
  tab = open_tab("/?slug=ember-1")
  cut(tab, "AC")
  tab.click(css("button", showing: "Field guide"))
  tab.click(css("[data-species=mint]"))
  tab.set_storage_full(true)
  cut(tab, "AC")

  // Clearing it makes room.
  tab.set_storage_full(false)
  for key in tab.stored_keys(:local) { tab.store(:local, key, none) }
  expect cuts(tab) == ["AC"] and tab.is_visible("Not saved")
  cut(tab, "AD")
  expect not tab.is_visible("Not saved")
  tab.reload()
  expect tab.address() == "/?slug=mint-1" and cuts(tab) == ["AC", "AD"]
  tab.visit("/?slug=ember-1")
  expect cuts(tab) == []
}

// The last three leave text that can be read, but that has lost something.
table Damage | text: Str {
  cut_short  | `{"sheets":{"empress-2":{"AD":12}`
  emptied    | ""
  wrong_type | `{"sheets":[1]}`
  bare       | "\{}"
  no_boards  | `{"sightings":{"lemon":{"serials":[1,3]}}}`
  one_lost   | `{"sightings":{"lemon":{"serials":[1]}}}`
}

// Both of these puzzles have a blank in BD, and neither is finished by it.
type Slug = apricot | mint
type Event = damage(Damage, is_heard: Bool) | visit(Slug) | play(is_first: Bool, is_erasing: Bool)
type Events = List<Event> where it.size <= 6

const earlier_progress = `{"sheets":{"empress-2":{"AD":12}},"margins":{"empress-2":`
  + `{"trial":"AI","pencil":{"AI":3},"strikes":{"BJ":[1,6]}}},"sightings":{"lemon":{"serials":[1,3]}}}`

// The first tab stays open, and the second comes and goes. The plain model ignores the damage.
test "while a tab stays open, no run of damage, visits and moves loses anything" (events: Events) {
  set_time_limit(180s)
  tabs = [open_blank_tab(), open_blank_tab()]
  tabs[0].store(:local, "logbook", earlier_progress)
  for tab in tabs { tab.visit("/?slug=apricot-1") }
  var open = [Slug.apricot, Slug.apricot], numbers = ["", ""]

  // Whatever BD had, the second of these changes it, so the run ends with a move.
  ending: List<Event> = [:play(true, true), :play(true, false)]
  for event in events + ending {
    match event {
      :damage(damage, is_heard) => tabs[0].store(:local, "logbook", damage.text, is_heard: is_heard)
      :visit(slug) => {
        tabs[1].visit("/?slug={slug.name}-1")
        open[1] = slug
      }
      :play(is_first, is_erasing) => {
        player = if is_first { 0 } else { 1 }
        tabs[player].click(bead("BD"))
        tabs[player].press(if is_erasing { "backspace" } else { "2" })
        numbers[Int(open[player])] = if is_erasing { "" } else { "2" }
      }
    }

    for i, tab in tabs {
      expect tab.texts(bead("BD")) == [numbers[Int(open[i])]] and found(tab) == "1/16"
    }
  }

  before = json.decode<Logbook>(earlier_progress)
  after = json.decode<Logbook>(tabs[0].stored(:local, "logbook") else panic("nothing is saved"))
  expect after.sheets.get("empress-2") == before.sheets.get("empress-2")
  expect after.margins == before.margins and after.sightings == before.sightings
  expect not tabs[0].is_visible("Not saved") and not tabs[1].is_visible("Not saved")
}
