// Cut through, on the page. Most of these play ember-4, whose givens are BE = 4, BG = 2 and CF = 4.
import json
import test_tabs { BrowserTab, css, open_tab, wait }
import ./board { Board, Strike }
import ./board_helpers { Write, attempt }
import ./diamonds { blanks }
import ./logbook { Logbook }
import ./page_helpers {
  advice, bead, chords, corner, cut, cuts, fill, frill, look_away, open_guide, open_with_save,
  saved_logbook, strike, try_in,
}
import ./polygon { Chord, diagonals }
import ./puzzle { Puzzle, PuzzleId }

with test_tabs

fn open_ember() -> BrowserTab { open_tab("/?slug=ember-4") }

fn is_offered(tab: BrowserTab) -> Bool { tab.is_visible("Cut through") }

fn is_chosen(tab: BrowserTab, name: Str) -> Bool {
  tab.attribute(bead(name), "aria-pressed") == "true"
}

// What each of some beads such as "BD CE" shows.
fn numbers(tab: BrowserTab, names: Str) -> List<Text> {
  names.words().list().flat_map(name => tab.texts(bead(name.utf8_lossy())))
}

test "three cuts are mended and one is made, as one move that's saved and shared" {
  (other, tab) = (open_ember(), open_ember())
  cut(tab, "AC AD AE")
  expect numbers(tab, "BD CE") == ["2", "2"]
  before = (frill(tab), tab.stored(:local, "logbook"))
  cut(tab, "BF")
  expect advice(tab) == "A 1 in BF is a cut, and it would cross the cuts AC, AD and AE."
  expect (frill(tab), tab.stored(:local, "logbook")) == before

  tab.click("Cut through")
  expect cuts(tab) == ["BF"] and numbers(tab, "BD CE") == ["", ""] and cuts(other) == ["BF"]
  expect is_chosen(tab, "BF") and not is_offered(tab)
  tab.click("Undo")
  expect cuts(tab) == ["AC", "AD", "AE"] and frill(tab) == before.0
  tab.click("Redo")
  tab.reload()
  expect cuts(tab) == ["BF"]
}

test "X takes the offer for a typed 1, and what wasn't in the way stays" {
  tab = open_ember()
  fill(tab, "CG=3")
  cut(tab, "AC AD DF")
  fill(tab, "CE=1")
  expect advice(tab).starts_with("A 1 in CE is a cut, and it would cross the cuts AD and DF.")
  tab.press("x")
  expect cuts(tab) == ["AC", "CE"] and numbers(tab, "CG") == ["3"] and is_chosen(tab, "CE")
}

test "a second digit ends the offer, and one after Cut through begins a new number" {
  tab = open_ember()
  cut(tab, "AD")
  fill(tab, "BF=15")
  expect not is_offered(tab)
  tab.press("x")
  expect numbers(tab, "BF") == ["15"] and cuts(tab) == ["AD"]

  fill(tab, "BF=1")
  tab.press("x")
  expect cuts(tab) == ["BF"] and numbers(tab, "AD") == [""] and tab.count(css(".caret")) == 0
  tab.press("5")
  expect numbers(tab, "BF AD") == ["5", ""]
  for _ in 0..2 { tab.click("Undo") }
  expect numbers(tab, "BF") == ["15"] and cuts(tab) == ["AD"]
}

test "a refused drag gets the offer of Cut through, until another bead is chosen" {
  tab = open_ember()
  cut(tab, "AD")
  tab.point_at(css(".polygon"), 115.7, -92.3)
  tab.pointer_down()
  tab.point_at(css(".polygon"), -144.3, 32.9)
  tab.pointer_up()
  expect is_offered(tab) and advice(tab).starts_with("A 1 in BF")
  tab.click(bead("CG"))
  expect not is_offered(tab)
  tab.press("x")
  expect cuts(tab) == ["AD"]
}

test "cutting through can uncover the polygon, or finish the puzzle" {
  tab = open_ember()
  cut(tab, "AC AD DF DG BD")
  tab.click("Cut through")
  expect cuts(tab) == ["AD", "BD", "DF", "DG"] and tab.is_visible("Let it ripple")
  tab.click("Undo")
  fill(tab, "AE=3 BF=3 CG=3")
  cut(tab, "BD")
  tab.click("Cut through")
  expect tab.is_visible("Next slug") and not is_chosen(tab, "BD")
  open_guide(tab)
  expect tab.texts(css("[data-species=ember] :is(b, small)")) == ["Ember Wisp", "1 solved"]
}

test "in a trial the new cut is pencil, and a guess that's mended shows its strikes again" {
  tab = open_ember()
  strike(tab, "AC=3")
  try_in(tab, "AC=1")
  cut(tab, "BD")
  tab.click("Cut through")
  expect cuts(tab) == ["BD"] and chords(tab, ".cut.pencil") == ["BD"]
  expect tab.attribute(bead("AC"), "aria-label") == "AC, blank, 3 struck, on trial"
  expect tab.is_disabled("Rule out")
  tab.click("Drop")
  expect cuts(tab) == []
}

test "finishing by Cut through keeps a trial, and one Undo opens it again" {
  tab = open_ember()
  fill(tab, "AD=1 DF=1 DG=1 AE=3 BF=3 CG=3")
  try_in(tab, "AC=1")
  cut(tab, "BD")
  tab.press("x")
  expect tab.is_visible("Next slug") and not tab.is_visible("Drop")
  tab.click("Undo")
  expect tab.attribute(bead("AC"), "aria-label") == "AC, pencil 1, on trial"
}

test "ink in the way means no offer until the trial ends, and the words say why" {
  tab = open_ember()
  cut(tab, "AE")
  try_in(tab, "AC=1")
  cut(tab, "BF")
  expect advice(tab)
    == "A 1 in BF is a cut, and it would cross the cuts AC and AE. AE is in ink, and ink can’t change during a trial."
  expect not is_offered(tab)
  tab.press("x")
  expect cuts(tab) == ["AC", "AE"] and advice(tab).starts_with("A 1 in BF")
  tab.click("Keep")
  cut(tab, "BF")
  tab.press("x")
  expect cuts(tab) == ["BF"]
}

// In dragon-1, the cut AE is a given.
test "a given in the way means no offer, in a trial or not, and a second digit still joins" {
  tab = open_tab("/?slug=dragon-1")
  cut(tab, "AD")
  if each(false, true) { try_in(tab, "CF") }
  fill(tab, "CF=1")
  expect advice(tab).starts_with(
    "A 1 in CF is a cut, and it would cross the cuts AD and AE. AE is a given, so it stays as it is. For 10"
  )
  expect not is_offered(tab)
  for key in ["x", "2"] { tab.press(key) }
  expect cuts(tab) == ["AD", "AE"] and numbers(tab, "CF") == ["12"]
}

test "the offer outlasts a pause and a look away, and goes when the words do" {
  tab = open_ember()
  cut(tab, "AD")
  for key in ["escape", "enter", "right", "h", "0", "k", "control+y"] {
    fill(tab, "BF=1")
    wait(1m)
    look_away(tab)
    expect is_offered(tab)
    tab.press(key)

    // There's no trial for K to keep, so that leaves the words.
    expect is_offered(tab) == (key == "k") and advice(tab).contains("would cross") == (key == "k")
  }

  tab.click(corner("C"))
  tab.press("x")
  expect cuts(tab) == ["AD"] and tab.attribute(corner("C"), "aria-pressed") == "true"
}

test "a refusal leaves Redo, and X without an offer doesn't part two digits" {
  tab = open_ember()
  fill(tab, "AD=1 CG=3")
  tab.click("Undo")
  cut(tab, "BF")
  tab.click("Redo")
  expect numbers(tab, "CG") == ["3"] and cuts(tab) == ["AD"]
  fill(tab, "AE=1")
  for key in ["x", "2"] { tab.press(key) }
  expect numbers(tab, "AE") == ["12"]
}

test "another tab's move in the puzzle spoils the offer, whether or not this one has heard" {
  is_heard = each(true, false)
  tab = open_ember()
  cut(tab, "AD BF")
  tab.store(:local, "logbook", `{"sheets":{"ember-4":{"AD":1,"AE":1}}}`, is_heard: is_heard)
  expect is_offered(tab) == not is_heard
  tab.press("x")
  expect cuts(tab) == ["AD", "AE"] and not is_offered(tab)
  tab.reload()
  expect cuts(tab) == ["AD", "AE"]
}

test "the keys alone can reach Cut through, and type on after pressing it" {
  tab = open_ember()
  cut(tab, "AD")
  for letter in ["B", "F"] { tab.press_in(corner(letter), "enter") }
  for _ in 0..2 { tab.press("tab") }
  expect tab.is_focused("Cut through")
  tab.press("enter")
  look_away(tab)
  expect cuts(tab) == ["BF"]
  tab.press("3")
  expect numbers(tab, "BF") == ["3"]
}

// What a player would be left with, after mending each cut in the way and then making this one.
fn by_hand(before: Board, chord: Chord) -> Board? {
  var board = copy before
  for other in before.cuts().filter(it => it.crosses(chord)) {
    board.erase(other) catch _ { return none }
  }

  board.write(chord, 1) catch _ { return none }
  board
}

fn saved_board(tab: BrowserTab, puzzle: Puzzle) -> Board { saved_logbook(tab).board_for(puzzle) }

// In lilac-2, the cut DG is a given.
test "on any board, Cut through does just what could be done by hand, and one Undo takes it back" (
  inked: [Write; 4],
  penciled: [Write; 4],
  is_trial: Bool,
  pick: u8,
  is_typed: Bool,
) {
  set_time_limit(120s)
  puzzle = Puzzle.deal(PuzzleId { species: :lilac, serial: 2 })
  var before = copy puzzle.start
  for chord in diagonals(before.sides) { before.strike(Strike { chord, number: 3 }) }
  for write in inked { attempt(edit before, write) }
  if is_trial { before.open_trial(blanks(before)[0]) }
  for write in penciled { attempt(edit before, write) }
  crossed = diagonals(before.sides).filter(it => before.cut_across(it) is not none)
  chord = crossed[Int(pick) % crossed.size]

  var logbook = Logbook {}
  logbook.record(puzzle.id, before)
  tab = open_with_save("/?slug=lilac-2", json.encode(logbook))
  shown = frill(tab)
  if is_typed { fill(tab, "{chord.name()}=1") } else { cut(tab, chord.name()) }
  expect saved_board(tab, puzzle) == before and frill(tab) == shown and tab.is_disabled("Undo")

  after = by_hand(before, chord)
  expect is_offered(tab) == (after is not none)
  tab.press("x")
  expect saved_board(tab, puzzle) == (after else before) and is_chosen(tab, chord.name())
  tab.press("control+z")
  expect saved_board(tab, puzzle) == before and frill(tab) == shown and tab.is_disabled("Undo")
}
