import json
import test_tabs { css, open_blank_tab, open_tab, wait }
import ./helpers { named, write_all }
import ./play { advice, bead, cut, fill, frill }

fn logbook_with(found: [Species]) -> Logbook {
  Logbook { sightings: Map.of(found, it => (Text(it.name), Sighting { serials: [1, 2, 4] })) }
}

test "the next puzzle is of a species that's still to be found, if there is one" {
  expect logbook_with([:apricot, :lemon]).puzzle_after(:apricot).code() == "coral-1"
  expect logbook_with([:jade]).puzzle_after(:jade).code() == "harlequin-1"
  expect logbook_with([:empress, :apricot]).puzzle_after(:empress).code() == "lemon-1"
  expect logbook_with(Species.all).puzzle_after(:jade).code() == "jade-3"
}

type Move =
  | put(pick: u8, entry: Entry?)
  | open(pick: u8)
  | keep
  | drop
  | strike(pick: u8, entry: Entry)
  | lift(pick: u8)

test "any board comes back from a save as it was" (id: PuzzleId, moves: List<Move>) {
  set_time_limit(120s)
  puzzle = Puzzle.deal(id)
  chords = diagonals(id.species.sides)
  var board = copy puzzle.start, logbook = Logbook {}
  logbook.record(id, board)
  for move in moves {
    match move {
      :put(pick, entry) => {
        chord = chords[Int(pick) % chords.size]
        (if entry is some(it) { board.write(chord, it) } else { board.erase(chord) }) catch _ {}
        if is_solved(board) { board.keep_trial() }
      }
      :open(pick) => board.open_trial(chords[Int(pick) % chords.size])
      :keep => board.keep_trial()
      :drop => board.drop_trial()
      :strike(pick, number) =>
        board.strike(Strike { chord: chords[Int(pick) % chords.size], number })
      :lift(pick) => if board.strikes.keys().get(pick) is some(strike) { board.lift(strike) }
    }

    logbook.record(id, board)
    expect logbook.board_for(puzzle) == board
  }

  expect json.decode<Logbook>(json.encode(logbook)).board_for(puzzle) == board
}

fn first_puzzle() -> Puzzle { Puzzle.deal(PuzzleId { species: :apricot, serial: 1 }) }

// A logbook in which the first puzzle has some ink, and then a trial on CF if `pencil` isn't none.
fn playing(ink: Str, pencil: Str?) -> Logbook {
  puzzle = first_puzzle()
  var board = copy puzzle.start, logbook = Logbook {}
  write_all(edit board, ink)
  if pencil is some(entries) {
    board.open_trial(named("CF"))
    write_all(edit board, entries)
  }

  logbook.record(puzzle.id, board)
  logbook
}

test "a merge never mixes one tab's ink with another's pencil" {
  (base, inked, trying) = (playing("", none), playing("BD=1", none), playing("", "BD=2"))
  expect inked.merged(base, trying) == trying and trying.merged(base, inked) == inked
  expect trying.merged(base, base) == trying and base.merged(trying, trying) == base
}

test "opening a trial and dropping it are moves, though the ink is the same" {
  (closed, open) = (playing("BD=1", none), playing("BD=1", ""))
  expect open.has_moves_beyond(closed) and closed.has_moves_beyond(open)
}

test "a saved trial that breaks the rules is left out, and one that's finished is kept" {
  (margin, expected) = each(
    (`{"trial":"BD","pencil":{"CF":3}}`, playing("BD=1", none)),
    (`{"trial":"AJ","pencil":{"CF":3}}`, playing("BD=1", none)),
    (`{"pencil":{"CF":3}}`, playing("BD=1", none)),
    (`{"trial":"CF","pencil":{"AC":9,"BD":2,"CF":1,"BE":0,"DF":7}}`, playing("BD=1", "DF=7")),
    (`{"trial":"CF","pencil":{"BE":1,"BF":1,"CF":3}}`, playing("BD=1 BE=1 BF=1 CF=3", none)),
  )
  text = `{"sheets":{"apricot-1":{"BD":1}},"margins":{"apricot-1":` + margin + "}}"
  expect json.decode<Logbook>(text).board_for(first_puzzle()) == expected.board_for(first_puzzle())
}

test "a species' sighting has its latest polygon" {
  var logbook = Logbook {}
  boards = [1, 2].map(serial => {
    puzzle = Puzzle.deal(PuzzleId { species: :candy, serial })
    logbook.record(puzzle.id, puzzle.finished())
    puzzle.finished()
  })

  expect triangles(boards[0]) != triangles(boards[1])
  expect logbook.sightings["candy"] == Sighting { serials: [1, 2], triangles: triangles(boards[1]) }
}

fn finishing(serials: [Serial]) -> Logbook {
  var logbook = Logbook {}
  for serial in serials {
    puzzle = Puzzle.deal(PuzzleId { species: :candy, serial })
    logbook.record(puzzle.id, puzzle.finished())
  }

  logbook
}

test "a merge keeps both tabs' finished puzzles, and the saved polygon if that's new too" {
  (base, own, other) = (finishing([1]), finishing([1, 2]), finishing([1, 3]))
  expect own.merged(base, base) == Logbook { ..own, last_played: base.last_played }
  expect base.merged(base, other) == other
  expect own.merged(base, other).sightings["candy"]
    == Sighting { ..other.sightings["candy"], serials: [1, 3, 2] }
}

// Players' browsers hold text like this, so it has to go on meaning the same.
const first_save = `{"last_played":"empress-2","sheets":{"empress-2":{"AD":12,"BE":1}},`
  + `"sightings":{"apricot":{"serials":[1,3],"triangles":[{"a":1,"b":2,"c":3}]}}}`

test "a save from the first version still opens" with test_tabs {
  tab = open_tab("/")
  tab.store(:local, "logbook", first_save)
  tab.visit("/")
  expect tab.address() == "/?slug=empress-2"
  expect tab.texts(bead("AD")) == ["12"] and tab.texts(bead("BE")) == ["1"]
  expect tab.count(css(".pencil, .flag, .struck")) == 0
  tab.click(css("button", showing: "Field guide"))
  expect tab.texts(css("[data-species=apricot] small")) == ["2 solved"]
  expect tab.attribute(css("[data-species=apricot] .triangle"), "data-corners") == "BCD"
}

const second_save = `{"sheets":{"empress-2":{"AD":12}},"margins":{"empress-2":`
  + `{"trial":"AI","pencil":{"AI":3},"strikes":{"BJ":[1,6]}}}}`

test "a save with a trial and strikes still opens" with test_tabs {
  tab = open_blank_tab()
  tab.store(:local, "logbook", second_save)
  tab.visit("/?slug=empress-2")
  expect ["AD", "AI", "BJ"].filter_map(name => tab.attribute(bead(name), "aria-label"))
    == ["AD, 12", "AI, pencil 3, on trial", "BJ, blank, 1 struck, 6 struck"]
}

test "a tab that missed the end of a trial can't end it again" with test_tabs {
  tab = open_blank_tab()
  tab.store(:local, "logbook", second_save)
  tab.visit("/?slug=empress-2")
  tab.store(:local, "logbook", `{"sheets":{"empress-2":{"AD":12,"AI":3}}}`, is_heard: false)
  tab.click(each("Drop", "Rule out"))
  expect tab.attribute(bead("AI"), "aria-label") == "AI, 3" and tab.is_disabled("Undo")
}

test "a move that's redone is saved" with test_tabs {
  tab = open_tab("/")
  fill(tab, "CF=3")
  tab.click("Undo")
  tab.click("Redo")
  tab.reload()
  expect tab.texts(bead("CF")) == ["3"]
}

test "a hint doesn't outlive its board" with test_tabs {
  tab = open_tab("/")
  tab.click("Hint")
  expect tab.is_visible("Fill it in")
  fill(open_tab("/"), "BD=1")
  expect not tab.is_visible("Fill it in")

  tab.click("Hint")
  tab.click(css("button", showing: "Field guide"))
  tab.click(css("[data-species=mint]"))
  expect not tab.is_visible("Fill it in")
}

test "hints alone finish a hard puzzle, and the next slug follows that one" with test_tabs {
  tab = open_tab("/?slug=ember-1")
  while not tab.is_visible("Next slug") {
    tab.click("Hint")
    tab.click("Fill it in")
  }

  tab.click("Next slug")
  expect tab.address() == "/?slug=ghost-1"
}

test "a reload keeps the numbers, and a bare address goes back to the last puzzle" with test_tabs {
  tab = open_tab("/")
  expect tab.address() == "/?slug=apricot-1"
  fill(tab, "BD=1 CF=7")
  tab.click("Undo")
  tab.reload()
  expect frill(tab) == ".412.2" + ".3..3" + "2.2.41"

  tab.visit("/?slug=lemon-2")
  expect tab.count(css(".knob")) == 7
  expect open_tab("/").address() == "/?slug=lemon-2"
}

test "a finished puzzle leads to the next, and Back returns to it" with test_tabs {
  tab = open_tab("/")
  fill(tab, "BD=1 BE=1 BF=1 CF=3")
  tab.click("Next slug")
  expect tab.texts(css(".name")) == ["Lemon Skirt"] and tab.is_disabled("Undo")
  expect tab.texts(css(".habitat")) == ["Rock pool · no. 1"]
  tab.back()
  expect advice(tab).starts_with("Every diamond holds, and the Apricot Ruffle")
}

test "a link that names no puzzle says so" with test_tabs {
  tab = open_tab("/?slug=squid-4")
  expect tab.is_visible("That link doesn’t name a slug, so here’s another.")
  expect tab.address() == "/?slug=apricot-1"
}

test "two tabs share a puzzle's numbers, and Undo can't erase the other's" with test_tabs {
  (one, other, elsewhere) = (open_tab("/"), open_tab("/"), open_tab("/?slug=mint-1"))
  fill(one, "BD=1")
  cut(elsewhere, "AC")
  expect not one.is_disabled("Undo")
  fill(other, "CF=3")
  expect frill(one) == ".412.2" + "33.33" + "2.2.41" and frill(other) == frill(one)
  expect one.is_disabled("Undo")
  elsewhere.reload()
  expect elsewhere.texts(bead("AC")) == ["1"]
}

test "a tab that missed another's save doesn't write over it" with test_tabs {
  tab = open_tab("/")
  fill(tab, "BD=1")
  tab.store(:local, "logbook", `{"sheets":{"apricot-1":{"BD":1,"BE":1}}}`, is_heard: false)
  fill(tab, "CF=3")
  shown = frill(tab)
  tab.reload()
  expect tab.texts(bead("BE")) == ["1"] and frill(tab) == shown
}

test "a missed save of another puzzle costs neither tab a move" with test_tabs {
  tab = open_tab("/")
  tab.store(:local, "logbook", `{"sheets":{"empress-2":{"AD":12}}}`, is_heard: false)
  fill(tab, "CF=3")
  tab.reload()
  expect tab.texts(bead("CF")) == ["3"]
  tab.visit("/?slug=empress-2")
  expect tab.texts(bead("AD")) == ["12"]
}

test "taking back a first digit doesn't take back a missed save" with test_tabs {
  missed_before = each("1", "2")
  tab = open_tab("/?slug=empress-2")
  tab.click(bead("AD"))
  for digit in ["1", "2"] {
    if digit == missed_before {
      tab.store(:local, "logbook", `{"sheets":{"empress-2":{"BE":7}}}`, is_heard: false)
    }

    tab.press(digit)
  }

  tab.press("control+z")
  tab.reload()
  expect tab.texts(bead("BE")) == ["7"]
}

test "a second digit doesn't write over a save that was missed since the first" with test_tabs {
  tab = open_tab("/?slug=empress-2")
  fill(tab, "AD=1")
  tab.store(:local, "logbook", `{"sheets":{"empress-2":{"AD":7}}}`, is_heard: false)
  tab.press("2")
  tab.reload()
  expect tab.texts(bead("AD")) == ["7"]
}

test "saved numbers that break the rules are left out" with test_tabs {
  tab = open_tab("/")
  sheet = `{"AC":9,"BD":1,"CF":1,"BE":0,"BF":-2,"DF":100,"AJ":2}`
  tab.store(:local, "logbook", `{"last_played":"?","sheets":{"apricot-1":` + sheet + "}}")
  tab.reload()
  expect frill(tab) == ".412.2" + ".3..3" + "2.2.41"
}

test "play goes on when nothing can be saved" with test_tabs {
  tab = open_blank_tab()
  tab.set_storage_full(true)
  tab.visit("/")
  fill(tab, "BD=1 BE=1 BF=1 CF=3")
  tab.click("Next slug")
  expect tab.texts(css(".name")) == ["Lemon Skirt"]
}

const fresh_start = "Your saved progress couldn’t be read, so the game has started afresh."

test "a logbook that can't be read is reported, on that visit only" with test_tabs {
  tab = open_tab("/")
  expect not tab.is_visible(fresh_start)
  tab.store(:local, "logbook", `{"sheets":[1]}`)
  tab.visit("/")
  expect tab.address() == "/?slug=apricot-1" and tab.is_visible(fresh_start)
  tab.reload()
  expect not tab.is_visible(fresh_start)
}

test "however a save is damaged, it opens or else it's reported and set aside" with test_tabs {
  address = each("/", "/?slug=mint-1", "/?slug=squid-4")
  text = each(
    Text(first_save),
    first_save.replace(`"BE":1`, `"BE":100`),
    first_save.replace(`"BE":1`, `"BE":"one"`),
    first_save.replace(`"a":1`, `"a":10`),
    Text(first_save[..60]),
    "[{first_save}]",
    Text(""),
  )
  tab = open_blank_tab()
  tab.store(:local, "logbook", text)
  tab.visit(address)
  wait(1m)
  is_lost = tab.texts(css(".masthead .badge")) == ["0/16"]
  expect tab.is_visible(fresh_start) == is_lost
  expect (tab.stored(:local, "logbook.unread") == text) == is_lost
  tab.reload()
  expect not tab.is_visible(fresh_start)
}

test "saved strikes that break the rules are left out" {
  strikes = `{"AC":[4],"AJ":[2],"CF":[7,0,100,2,7],"BD":[3]}`
  text = `{"sheets":{"apricot-1":{"BD":1}},"margins":{"apricot-1":{"strikes":` + strikes + "}}}"
  board = json.decode<Logbook>(text).board_for(first_puzzle())
  expect board.strikes.map(it => "{it.chord.name()}={it.number}").sorted()
    == ["BD=3", "CF=2", "CF=7"]
}

test "the order in which numbers were struck makes no difference to a save" {
  [one, other] = [[2, 7], [7, 2]].map(numbers => {
    var board = copy first_puzzle().start, logbook = Logbook {}
    for number in numbers { board.strike(Strike { chord: named("CF"), number }) }
    logbook.record(first_puzzle().id, board)
    logbook
  }) else panic("two logbooks")

  expect not one.has_moves_beyond(other) and one.has_moves_beyond(playing("", none))
}
