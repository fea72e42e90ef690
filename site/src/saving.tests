// Saves that fail, and what happens once they can be made again.
import test_tabs { BrowserTab, css, open_tab }
import ./play { bead, cut, fill, frill }

with test_tabs

// A tab that has a 3 in apricot-1's CF, for which there was no room. There's room again now.
fn tab_with_unsaved_move() -> BrowserTab {
  tab = open_tab("/")
  tab.set_storage_full(true)
  fill(tab, "CF=3")
  tab.click("Dismiss")
  expect tab.is_visible("Not saved")
  tab.set_storage_full(false)
  tab
}

test "the next move saves an unsaved one, beside what another tab has saved" {
  tab = tab_with_unsaved_move()
  other = open_tab("/?slug=mint-1")
  cut(other, "AC")
  expect tab.is_visible("Not saved") and not other.is_visible("Not saved")
  fill(tab, "BD=1")
  expect not tab.is_visible("Not saved")
  tab.reload()
  other.reload()
  expect tab.texts(bead("CF")) == ["3"] and tab.texts(bead("BD")) == ["1"]
  expect other.texts(bead("AC")) == ["1"]
}

test "where both tabs played the same puzzle, the saved board wins" {
  tab = tab_with_unsaved_move()
  other = open_tab("/?slug=apricot-1")
  cut(other, "BE")
  fill(tab, "BD=1")
  for it in [tab, other] {
    expect frill(it) == ".412.2" + ".31.3" + "2.2.41" and not it.is_visible("Not saved")
    it.reload()
    expect frill(it) == ".412.2" + ".31.3" + "2.2.41"
  }
}

test "it's the same if the tab never heard of the other's save" {
  (code, numbers) = each(("mint-1", "31"), ("apricot-1", ""))
  tab = tab_with_unsaved_move()
  tab.store(:local, "logbook", `{"sheets":{"` + code + `":{"DF":7}}}`, is_heard: false)
  fill(tab, "BD=1")
  tab.reload()
  expect (tab.texts(bead("CF")) + tab.texts(bead("BD"))).join("") == numbers
  tab.visit("/?slug={code}")
  expect tab.texts(bead("DF")) == ["7"]
}

test "a puzzle that was finished without saving is saved from the next one" {
  tab = open_tab("/")
  tab.set_storage_full(true)
  fill(tab, "BD=1 BE=1 BF=1 CF=3")
  tab.click("Next slug")
  expect tab.is_visible("Not saved")
  tab.set_storage_full(false)
  cut(open_tab("/?slug=mint-1"), "AC")
  cut(tab, "AC")
  tab.visit("/?slug=apricot-1")
  expect tab.is_visible("Next slug") and tab.texts(css(".masthead .badge")) == ["1/16"]
}

test "freeing the space by clearing storage doesn't cost the unsaved board" {
  tab = open_tab("/")
  fill(tab, "BE=1")
  tab.set_storage_full(true)
  fill(tab, "CF=3")
  tab.set_storage_full(false)
  tab.store(:local, "logbook", none)
  fill(tab, "BD=1")
  tab.reload()
  expect frill(tab) == ".412.2" + "33133" + "2.2.41"
}

test "a slug that's found without saving is marked, even once its board is cleared" {
  tab = open_tab("/")
  tab.set_storage_full(true)
  fill(tab, "BD=1 BE=1 BF=1 CF=3")
  tab.click("Start over")
  expect tab.is_visible("Not saved")
}

test "if the saved text is spoiled during play, the moves are marked until the next saves them" {
  tab = open_tab("/")
  fill(tab, "CF=3")
  tab.store(:local, "logbook", "spoiled")
  expect tab.is_visible("Not saved")
  fill(tab, "BD=1")
  expect not tab.is_visible("Not saved") and tab.stored(:local, "logbook.unread") == "spoiled"
  tab.reload()
  expect frill(tab) == ".412.2" + "33.33" + "2.2.41"
}

// Both of these puzzles have blanks in BD and CF, and neither is finished by them.
type Slug = apricot | mint
type Blank = bd | cf

table Key | label: Str  | shows: Str {
  two     | "2"         | "2"
  three   | "3"         | "3"
  erase   | "backspace" | ""
}

data Turn { is_full: Bool, player: u8, slug: Slug, blank: Blank, key: Key } where player <= 1
type Turns = List<Turn> where it.size <= 6

// What's in each blank of each puzzle.
type Numbers = [[Text; 2]; 2]

fn saved_numbers(tab: BrowserTab) -> Numbers {
  logbook = json.decode<Logbook>(tab.stored(:local, "logbook") else panic("nothing is saved"))
  var numbers: Numbers = [["", ""], ["", ""]]
  for slug in Slug.all {
    for blank in Blank.all {
      number = logbook.sheets.get("{slug.name}-1")?.get(blank.name.upper_ascii()) else continue
      numbers[Int(slug)][Int(blank)] = "{number}"
    }
  }

  numbers
}

// The plain model of a save: each puzzle that the player has changed goes to storage, and from
// there to the other tab.
fn share(player: Int, edit shown: [Numbers; 2], edit saved: Numbers) {
  for slug in 0..2 {
    if shown[player][slug] == saved[slug] { continue }
    saved[slug] = shown[player][slug]
    shown[1 - player][slug] = saved[slug]
  }
}

test "as storage fills and empties, two tabs save and show what a plain model does" (turns: Turns) {
  set_time_limit(180s)
  tabs = [open_tab("/"), open_tab("/")]
  var saved: Numbers = [["", ""], ["", ""]]
  var shown = [saved, saved], open = [Slug.apricot, Slug.apricot]
  for turn in turns {
    player = Int(turn.player)
    tab = tabs[player]
    tab.set_storage_full(turn.is_full)
    if open[player] != turn.slug {
      tab.click(css("button", showing: "Field guide"))
      tab.click(css("[data-species={turn.slug.name}]"))
      open[player] = turn.slug
      if not turn.is_full { share(player, edit shown, edit saved) }
    }

    tab.click(bead(turn.blank.name.upper_ascii()))
    tab.press(turn.key.label)
    shown[player][Int(turn.slug)][Int(turn.blank)] = turn.key.shows
    if not turn.is_full { share(player, edit shown, edit saved) }

    expect saved_numbers(tab) == saved
    for i, it in tabs {
      expect it.texts(bead("BD")) + it.texts(bead("CF")) == shown[i][Int(open[i])]
      expect it.is_visible("Not saved") == (shown[i] != saved)
    }
  }
}
