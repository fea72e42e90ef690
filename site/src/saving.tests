// Saving, on the page. logbook.tests has the tests of the logbook's own functions.
import test_tabs { BrowserTab, css, open_blank_tab, open_tab, wait }
import ./page_helpers {
  bead, choose_species, chords, cut, cuts, fill, finish_apricot, found, frill, open_guide,
  open_with_save, saved_logbook, strike, try_in,
}

with test_tabs

const fresh_start = "Your saved progress couldn’t be read, so the game has started afresh."

fn labels(tab: BrowserTab, names: [Str]) -> List<Text> {
  names.filter_map(name => tab.attribute(bead(name), "aria-label"))
}

// ---- Reloads, and old saves ----

test "a reload keeps the numbers, and a bare address goes back to the last puzzle" {
  tab = open_tab("/")
  expect tab.address() == "/?slug=apricot-1"
  fill(tab, "BD=1 CF=7")
  tab.click("Undo")
  tab.reload()
  expect frill(tab) == ".412.2" + ".3..3" + "2.2.41"

  tab.visit("/?slug=lemon-2")
  expect tab.count(css(".knob")) == 7
  expect open_tab("/").address() == "/?slug=lemon-2"
}

test "a move that's redone is saved" {
  tab = open_tab("/")
  fill(tab, "CF=3")
  tab.click("Undo")
  tab.click("Redo")
  tab.reload()
  expect tab.texts(bead("CF")) == ["3"]
}

// Players' browsers hold text like this, so it has to go on meaning the same.
const first_save = `{"last_played":"empress-2","sheets":{"empress-2":{"AD":12,"BE":1}},`
  + `"sightings":{"apricot":{"serials":[1,3],"triangles":[{"a":1,"b":2,"c":3}]}}}`

test "a save from the first version still opens" {
  tab = open_tab("/")
  tab.store(:local, "logbook", first_save)
  tab.visit("/")
  expect tab.address() == "/?slug=empress-2"
  expect tab.texts(bead("AD")) == ["12"] and tab.texts(bead("BE")) == ["1"]
  expect tab.count(css(".pencil, .flag, .struck")) == 0
  open_guide(tab)
  expect tab.texts(css("[data-species=apricot] small")) == ["2 solved"]
  expect tab.attribute(css("[data-species=apricot] .triangle"), "data-corners") == "BCD"
}

const second_save = `{"sheets":{"empress-2":{"AD":12}},"margins":{"empress-2":`
  + `{"trial":"AI","pencil":{"AI":3},"strikes":{"BJ":[1,6]}}}}`

test "a save with a trial and strikes still opens" {
  tab = open_with_save("/?slug=empress-2", second_save)
  expect ["AD", "AI", "BJ"].filter_map(name => tab.attribute(bead(name), "aria-label"))
    == ["AD, 12", "AI, pencil 3, on trial", "BJ, blank, 1 struck, 6 struck"]
}

test "saved numbers that break the rules are left out" {
  tab = open_tab("/")
  sheet = `{"AC":9,"BD":1,"CF":1,"BE":0,"BF":-2,"DF":100,"AJ":2}`
  tab.store(:local, "logbook", `{"last_played":"?","sheets":{"apricot-1":` + sheet + "}}")
  tab.reload()
  expect frill(tab) == ".412.2" + ".3..3" + "2.2.41"
}

// ---- Several tabs ----

test "two tabs share a puzzle's numbers, and Undo can't erase the other's" {
  (one, other, elsewhere) = (open_tab("/"), open_tab("/"), open_tab("/?slug=mint-1"))
  fill(one, "BD=1")
  cut(elsewhere, "AC")
  expect not one.is_disabled("Undo")
  fill(other, "CF=3")
  expect frill(one) == ".412.2" + "33.33" + "2.2.41" and frill(other) == frill(one)
  expect one.is_disabled("Undo")
  elsewhere.reload()
  expect elsewhere.texts(bead("AC")) == ["1"]
}

test "a tab that missed another's save doesn't write over it" {
  tab = open_tab("/")
  fill(tab, "BD=1")
  tab.store(:local, "logbook", `{"sheets":{"apricot-1":{"BD":1,"BE":1}}}`, is_heard: false)
  fill(tab, "CF=3")
  shown = frill(tab)
  tab.reload()
  expect tab.texts(bead("BE")) == ["1"] and frill(tab) == shown
}

test "a missed save of another puzzle costs neither tab a move" {
  tab = open_tab("/")
  tab.store(:local, "logbook", `{"sheets":{"empress-2":{"AD":12}}}`, is_heard: false)
  fill(tab, "CF=3")
  tab.reload()
  expect tab.texts(bead("CF")) == ["3"]
  tab.visit("/?slug=empress-2")
  expect tab.texts(bead("AD")) == ["12"]
}

test "taking back a first digit doesn't take back a missed save" {
  missed_before = each("1", "2")
  tab = open_tab("/?slug=empress-2")
  tab.click(bead("AD"))
  for digit in ["1", "2"] {
    if digit == missed_before {
      tab.store(:local, "logbook", `{"sheets":{"empress-2":{"BE":7}}}`, is_heard: false)
    }

    tab.press(digit)
  }

  tab.press("control+z")
  tab.reload()
  expect tab.texts(bead("BE")) == ["7"]
}

test "a second digit doesn't write over a save that was missed since the first" {
  tab = open_tab("/?slug=empress-2")
  fill(tab, "AD=1")
  tab.store(:local, "logbook", `{"sheets":{"empress-2":{"AD":7}}}`, is_heard: false)
  tab.press("2")
  tab.reload()
  expect tab.texts(bead("AD")) == ["7"]
}

test "a tab that missed the end of a trial can't end it again" {
  tab = open_with_save("/?slug=empress-2", second_save)
  tab.store(:local, "logbook", `{"sheets":{"empress-2":{"AD":12,"AI":3}}}`, is_heard: false)
  tab.click(each("Drop", "Rule out"))
  expect tab.attribute(bead("AI"), "aria-label") == "AI, 3" and tab.is_disabled("Undo")
}

test "Start over in another tab isn't taken for damage" {
  (tab, other) = (open_tab("/?slug=ember-4"), open_tab("/?slug=ember-4"))
  cut(tab, "AD")
  other.click("Start over")
  expect cuts(tab) == [] and cuts(other) == []
  fill(tab, "CG=3")
  for it in [tab, other] {
    it.reload()
    expect it.texts(bead("CG")) == ["3"] and cuts(it) == []
  }
}

// ---- A failed save ----

test "play goes on when nothing can be saved" {
  tab = open_blank_tab()
  tab.set_storage_full(true)
  tab.visit("/")
  finish_apricot(tab)
  tab.click("Next slug")
  expect tab.texts(css(".name")) == ["Lemon Skirt"]
}

// A tab that has a 3 in apricot-1's CF, for which there was no room. There's room again now.
fn tab_with_unsaved_move() -> BrowserTab {
  tab = open_tab("/")
  tab.set_storage_full(true)
  fill(tab, "CF=3")
  tab.click("Dismiss")
  expect tab.is_visible("Not saved")
  tab.set_storage_full(false)
  tab
}

test "the next move saves an unsaved one, beside what another tab has saved" {
  tab = tab_with_unsaved_move()
  other = open_tab("/?slug=mint-1")
  cut(other, "AC")
  expect tab.is_visible("Not saved") and not other.is_visible("Not saved")
  fill(tab, "BD=1")
  expect not tab.is_visible("Not saved")
  tab.reload()
  other.reload()
  expect tab.texts(bead("CF")) == ["3"] and tab.texts(bead("BD")) == ["1"]
  expect other.texts(bead("AC")) == ["1"]
}

test "where both tabs played the same puzzle, the saved board wins" {
  tab = tab_with_unsaved_move()
  other = open_tab("/?slug=apricot-1")
  cut(other, "BE")
  fill(tab, "BD=1")
  for it in [tab, other] {
    expect frill(it) == ".412.2" + ".31.3" + "2.2.41" and not it.is_visible("Not saved")
    it.reload()
    expect frill(it) == ".412.2" + ".31.3" + "2.2.41"
  }
}

test "an unsaved move is merged with a save that its tab never heard of" {
  (code, numbers) = each(("mint-1", "31"), ("apricot-1", ""))
  tab = tab_with_unsaved_move()
  tab.store(:local, "logbook", `{"sheets":{"` + code + `":{"DF":7}}}`, is_heard: false)
  fill(tab, "BD=1")
  tab.reload()
  expect (tab.texts(bead("CF")) + tab.texts(bead("BD"))).join("") == numbers
  tab.visit("/?slug={code}")
  expect tab.texts(bead("DF")) == ["7"]
}

test "a puzzle that was finished without saving is saved from the next one" {
  tab = open_tab("/")
  tab.set_storage_full(true)
  finish_apricot(tab)
  tab.click("Next slug")
  expect tab.is_visible("Not saved")
  tab.set_storage_full(false)
  cut(open_tab("/?slug=mint-1"), "AC")
  cut(tab, "AC")
  tab.visit("/?slug=apricot-1")
  expect tab.is_visible("Next slug") and found(tab) == "1/16"
}

test "a slug that's found without saving is marked, even once its board is cleared" {
  tab = open_tab("/")
  tab.set_storage_full(true)
  finish_apricot(tab)
  tab.click("Start over")
  expect tab.is_visible("Not saved")
}

test "a strike is shared between tabs, and is marked when it can't be saved" {
  (tab, other) = (open_tab("/?slug=ember-4"), open_tab("/?slug=ember-4"))
  strike(tab, "CE=5")
  expect chords(other, ".struck") == ["CE"] and frill(other) == frill(tab)
  tab.set_storage_full(true)
  tab.click("Lift the strike on 5")
  expect tab.is_visible("Not saved") and chords(other, ".struck") == ["CE"]
  tab.set_storage_full(false)
  tab.click("Try")
  expect not tab.is_visible("Not saved") and chords(other, ".struck") == []
  expect other.is_visible("Drop")
}

// Both of these puzzles have blanks in BD and CF, and neither is finished by them.
type Slug = apricot | mint
type Blank = bd | cf

table Key | label: Str  | shows: Str {
  two     | "2"         | "2"
  three   | "3"         | "3"
  erase   | "backspace" | ""
}

data Turn { is_full: Bool, player: u8, slug: Slug, blank: Blank, key: Key } where player <= 1
type Turns = List<Turn> where it.size <= 6

// What's in each blank of each puzzle.
type Numbers = [[Text; 2]; 2]

fn saved_numbers(tab: BrowserTab) -> Numbers {
  logbook = saved_logbook(tab)
  var numbers: Numbers = [["", ""], ["", ""]]
  for slug in Slug.all {
    for blank in Blank.all {
      number = logbook.sheets.get("{slug.name}-1")?.get(blank.name.upper_ascii()) else continue
      numbers[Int(slug)][Int(blank)] = "{number}"
    }
  }

  numbers
}

// The plain model of a save: each puzzle that the player has changed goes to storage, and from
// there to the other tab.
fn share(player: Int, edit shown: [Numbers; 2], edit saved: Numbers) {
  for slug in 0..2 {
    if shown[player][slug] == saved[slug] { continue }
    saved[slug] = shown[player][slug]
    shown[1 - player][slug] = saved[slug]
  }
}

test "as storage fills and empties, two tabs save and show what a plain model does" (turns: Turns) {
  set_time_limit(180s)
  tabs = [open_tab("/"), open_tab("/")]
  var saved: Numbers = [["", ""], ["", ""]]
  var shown = [saved, saved], open = [Slug.apricot, Slug.apricot]
  for turn in turns {
    player = Int(turn.player)
    tab = tabs[player]
    tab.set_storage_full(turn.is_full)
    if open[player] != turn.slug {
      choose_species(tab, turn.slug.name)
      open[player] = turn.slug
      if not turn.is_full { share(player, edit shown, edit saved) }
    }

    tab.click(bead(turn.blank.name.upper_ascii()))
    tab.press(turn.key.label)
    shown[player][Int(turn.slug)][Int(turn.blank)] = turn.key.shows
    if not turn.is_full { share(player, edit shown, edit saved) }

    expect saved_numbers(tab) == saved
    for i, it in tabs {
      expect it.texts(bead("BD")) + it.texts(bead("CF")) == shown[i][Int(open[i])]
      expect it.is_visible("Not saved") == (shown[i] != saved)
    }
  }
}

// ---- A damaged save ----

test "a logbook that can't be read is reported, on that visit only" {
  tab = open_tab("/")
  expect not tab.is_visible(fresh_start)
  tab.store(:local, "logbook", `{"sheets":[1]}`)
  tab.visit("/")
  expect tab.address() == "/?slug=apricot-1" and tab.is_visible(fresh_start)
  tab.reload()
  expect not tab.is_visible(fresh_start)
}

test "however a save is damaged, it opens or else it's reported and set aside" {
  address = each("/", "/?slug=mint-1", "/?slug=squid-4")
  text = each(
    Text(first_save),
    first_save.replace(`"BE":1`, `"BE":100`),
    first_save.replace(`"BE":1`, `"BE":"one"`),
    first_save.replace(`"a":1`, `"a":10`),
    Text(first_save[..60]),
    "[{first_save}]",
    Text(""),
  )
  tab = open_with_save(address, text)
  wait(1m)
  is_lost = found(tab) == "0/16"
  expect tab.is_visible(fresh_start) == is_lost
  expect (tab.stored(:local, "logbook.unread") == text) == is_lost
  tab.reload()
  expect not tab.is_visible(fresh_start)
}

test "if the saved text is spoiled during play, the moves are marked until the next saves them" {
  tab = open_tab("/")
  fill(tab, "CF=3")
  tab.store(:local, "logbook", "spoiled")
  expect tab.is_visible("Not saved")
  fill(tab, "BD=1")
  expect not tab.is_visible("Not saved") and tab.stored(:local, "logbook.unread") == "spoiled"
  tab.reload()
  expect frill(tab) == ".412.2" + "33.33" + "2.2.41"
}

// Takes the last five characters off the saved logbook.
fn cut_short(tab: BrowserTab, is_heard: Bool = true) {
  text = tab.stored(:local, "logbook") else panic("nothing is saved")
  tab.store(:local, "logbook", text[..max(text.size - 5, 0)], is_heard: is_heard)
}

test "an open tab keeps its progress when another starts afresh, and so does that one" {
  tab = open_tab("/")
  finish_apricot(tab)
  tab.visit("/?slug=ember-4")
  cut(tab, "AD BD")
  try_in(tab, "CG=3")
  cut_short(tab, is_heard: each(true, false))
  other = open_tab("/?slug=mint-1")
  expect other.is_visible(fresh_start)
  cut(other, "AC")
  expect cuts(tab) == ["AD", "BD"] and labels(tab, ["CG"]) == ["CG, pencil 3, on trial"]
  expect found(tab) == "1/16" and tab.is_enabled("Undo")

  fill(tab, "AE=3")
  for it in [tab, other] {
    it.reload()
    expect found(it) == "1/16"
  }

  expect cuts(other).has("AC") and cuts(tab) == ["AD", "BD"]
  expect labels(tab, ["CG", "AE"]) == ["CG, pencil 3, on trial", "AE, pencil 3"]
}

// apricot-1 is finished, and ember-4 has the cut AD.
fn tab_with_progress() -> BrowserTab {
  tab = open_tab("/")
  finish_apricot(tab)
  tab.visit("/?slug=ember-4")
  cut(tab, "AD")
  tab
}

test "what damage lost is saved again at once, so the open tab can be closed" {
  tab = tab_with_progress()
  cut_short(tab)
  other = open_tab("/?slug=ember-4")
  expect not tab.is_visible("Not saved") and other.stored(:local, "logbook.unread") is not none
  tab.close()
  other.reload()
  expect cuts(other) == ["AD"] and found(other) == "1/16"
}

test "a tab that missed the fresh start takes its boards and finds, even an emptied board" {
  (sheet, expected) = each((`{"BD":1}`, "BD"), ("\{}", ""))
  tab = tab_with_progress()
  text = `{"sheets":{"ember-4":` + sheet + `},"sightings":{"apricot":{"serials":[2]}}}`
  tab.store(:local, "logbook", text, is_heard: false)
  fill(tab, "CG=3")
  tab.reload()
  expect cuts(tab).join("") == expected
  open_guide(tab)
  expect tab.texts(css("[data-species=apricot] small")) == ["2 solved"]
}

test "with no room to save what damage lost, it's marked until a move saves it" {
  tab = tab_with_progress()
  tab.set_storage_full(true)
  for text in [Text("\{}"), "spoiled"] {
    tab.store(:local, "logbook", text)
    expect tab.is_visible("Not saved") and cuts(tab) == ["AD"] and found(tab) == "1/16"
  }

  tab.set_storage_full(false)
  fill(tab, "CG=3")
  expect not tab.is_visible("Not saved")
  tab.reload()
  expect cuts(tab) == ["AD"] and found(tab) == "1/16"
}

test "after damage, typing a number over itself doesn't pass for a save" {
  tab = open_tab("/")
  fill(tab, "BD=2")
  cut_short(tab, is_heard: each(true, false))
  fill(tab, "BD=2")
  expect tab.is_visible("Not saved")
  fill(tab, "BD=3")
  expect not tab.is_visible("Not saved")
}

test "an unsaved move outlasts damage, and another tab's saving the board from before it" {
  (tab, other) = (tab_with_progress(), open_tab("/?slug=mint-1"))
  tab.set_storage_full(true)
  cut(tab, "BD")
  tab.store(:local, "logbook", "\{}")
  tab.set_storage_full(false)
  cut(other, "AC")
  expect cuts(tab) == ["AD", "BD"] and tab.is_visible("Not saved")
}

test "opening a puzzle saves over damage, with no move made" {
  tab = open_tab("/?slug=ember-1")
  cut(tab, "AC")
  cut_short(tab)
  expect tab.is_visible("Not saved")
  choose_species(tab, "mint")
  expect tab.address() == "/?slug=mint-1" and not tab.is_visible("Not saved")
  tab.visit("/?slug=ember-1")
  expect cuts(tab) == ["AC"] and not tab.is_visible(fresh_start)
}

// The last three leave text that can be read, but that has lost something.
table Damage | text: Str {
  cut_short  | `{"sheets":{"empress-2":{"AD":12}`
  emptied    | ""
  wrong_type | `{"sheets":[1]}`
  bare       | "\{}"
  no_boards  | `{"sightings":{"lemon":{"serials":[1,3]}}}`
  one_lost   | `{"sightings":{"lemon":{"serials":[1]}}}`
}

type Event = damage(Damage, is_heard: Bool) | visit(Slug) | play(is_first: Bool, is_erasing: Bool)
type Events = List<Event> where it.size <= 6

const earlier_progress = `{"sheets":{"empress-2":{"AD":12}},"margins":{"empress-2":`
  + `{"trial":"AI","pencil":{"AI":3},"strikes":{"BJ":[1,6]}}},"sightings":{"lemon":{"serials":[1,3]}}}`

// The first tab stays open, and the second comes and goes. The plain model ignores the damage.
test "while a tab stays open, no run of damage, visits and moves loses anything" (events: Events) {
  set_time_limit(180s)
  tabs = [open_blank_tab(), open_blank_tab()]
  tabs[0].store(:local, "logbook", earlier_progress)
  for tab in tabs { tab.visit("/?slug=apricot-1") }
  var open = [Slug.apricot, Slug.apricot], numbers = ["", ""]

  // Whatever BD had, the second of these changes it, so the run ends with a move.
  ending: List<Event> = [:play(true, true), :play(true, false)]
  for event in events + ending {
    match event {
      :damage(damage, is_heard) => tabs[0].store(:local, "logbook", damage.text, is_heard: is_heard)
      :visit(slug) => {
        tabs[1].visit("/?slug={slug.name}-1")
        open[1] = slug
      }
      :play(is_first, is_erasing) => {
        player = if is_first { 0 } else { 1 }
        tabs[player].click(bead("BD"))
        tabs[player].press(if is_erasing { "backspace" } else { "2" })
        numbers[Int(open[player])] = if is_erasing { "" } else { "2" }
      }
    }

    for i, tab in tabs {
      expect tab.texts(bead("BD")) == [numbers[Int(open[i])]] and found(tab) == "1/16"
    }
  }

  before = json.decode<Logbook>(earlier_progress)
  after = saved_logbook(tabs[0])
  expect after.sheets.get("empress-2") == before.sheets.get("empress-2")
  expect after.margins == before.margins and after.sightings == before.sightings
  expect not tabs[0].is_visible("Not saved") and not tabs[1].is_visible("Not saved")
}

// ---- A cleared save ----

test "clearing the browser's storage isn't taken for damage" {
  tab = open_tab("/?slug=ember-4")
  cut(tab, "AD")
  tab.store(:local, "logbook", none)
  expect cuts(tab) == [] and tab.stored(:local, "logbook") is none
}

test "freeing the space by clearing storage doesn't cost the unsaved board" {
  tab = open_tab("/")
  fill(tab, "BE=1")
  tab.set_storage_full(true)
  fill(tab, "CF=3")
  tab.set_storage_full(false)
  tab.store(:local, "logbook", none)
  fill(tab, "BD=1")
  tab.reload()
  expect frill(tab) == ".412.2" + "33133" + "2.2.41"
}

test "clearing storage after a failed save keeps the unsaved board, and no other" {
  tab = open_tab("/?slug=ember-1")
  cut(tab, "AC")
  choose_species(tab, "mint")
  tab.set_storage_full(true)
  cut(tab, "AC")

  // Clearing it makes room.
  tab.set_storage_full(false)
  for key in tab.stored_keys(:local) { tab.store(:local, key, none) }
  expect cuts(tab) == ["AC"] and tab.is_visible("Not saved")
  cut(tab, "AD")
  expect not tab.is_visible("Not saved")
  tab.reload()
  expect tab.address() == "/?slug=mint-1" and cuts(tab) == ["AC", "AD"]
  tab.visit("/?slug=ember-1")
  expect cuts(tab) == []
}

test "clearing storage after damage doesn't cost what was marked as not saved" {
  tab = tab_with_progress()
  cut_short(tab)
  expect tab.is_visible("Not saved")
  tab.store(:local, "logbook", none)
  expect cuts(tab) == ["AD"] and found(tab) == "1/16" and tab.is_visible("Not saved")
}
