import ./board_helpers { Write, attempt, diagonal_at, named, write_all }

fn logbook_with(found: [Species]) -> Logbook {
  Logbook { sightings: Map.of(found, it => (Text(it.name), Sighting { serials: [1, 2, 4] })) }
}

test "the next puzzle is of a species that's still to be found, if there is one" {
  expect logbook_with([:apricot, :lemon]).puzzle_after(:apricot).code() == "coral-1"
  expect logbook_with([:jade]).puzzle_after(:jade).code() == "harlequin-1"
  expect logbook_with([:empress, :apricot]).puzzle_after(:empress).code() == "lemon-1"
  expect logbook_with(Species.all).puzzle_after(:jade).code() == "jade-3"
}

type Move =
  | put(Write)
  | open(pick: u8)
  | keep
  | drop
  | strike(pick: u8, entry: Entry)
  | lift(pick: u8)

test "any board comes back from a save as it was" (id: PuzzleId, moves: List<Move>) {
  set_time_limit(120s)
  puzzle = Puzzle.deal(id)
  var board = copy puzzle.start, logbook = Logbook {}
  logbook.record(id, board)
  for move in moves {
    match move {
      :put(write) => {
        attempt(edit board, write)
        if is_solved(board) { board.keep_trial() }
      }
      :open(pick) => board.open_trial(diagonal_at(board, pick))
      :keep => board.keep_trial()
      :drop => board.drop_trial()
      :strike(pick, number) => board.strike(Strike { chord: diagonal_at(board, pick), number })
      :lift(pick) => if board.strikes.keys().get(pick) is some(strike) { board.lift(strike) }
    }

    logbook.record(id, board)
    expect logbook.board_for(puzzle) == board
  }

  expect json.decode<Logbook>(json.encode(logbook)).board_for(puzzle) == board
}

fn first_puzzle() -> Puzzle { Puzzle.deal(PuzzleId { species: :apricot, serial: 1 }) }

// A logbook in which the first puzzle has some ink, and then a trial on CF if `pencil` isn't none.
fn playing(ink: Str, pencil: Str?) -> Logbook {
  puzzle = first_puzzle()
  var board = copy puzzle.start, logbook = Logbook {}
  write_all(edit board, ink)
  if pencil is some(entries) {
    board.open_trial(named("CF"))
    write_all(edit board, entries)
  }

  logbook.record(puzzle.id, board)
  logbook
}

test "a merge never mixes one tab's ink with another's pencil" {
  (base, inked, trying) = (playing("", none), playing("BD=1", none), playing("", "BD=2"))
  expect inked.merged(base, trying) == trying and trying.merged(base, inked) == inked
  expect trying.merged(base, base) == trying and base.merged(trying, trying) == base
}

test "opening a trial and dropping it are moves, though the ink is the same" {
  (closed, open) = (playing("BD=1", none), playing("BD=1", ""))
  expect open.has_moves_beyond(closed) and closed.has_moves_beyond(open)
}

test "a saved trial that breaks the rules is left out, and one that's finished is kept" {
  (margin, expected) = each(
    (`{"trial":"BD","pencil":{"CF":3}}`, playing("BD=1", none)),
    (`{"trial":"AJ","pencil":{"CF":3}}`, playing("BD=1", none)),
    (`{"pencil":{"CF":3}}`, playing("BD=1", none)),
    (`{"trial":"CF","pencil":{"AC":9,"BD":2,"CF":1,"BE":0,"DF":7}}`, playing("BD=1", "DF=7")),
    (`{"trial":"CF","pencil":{"BE":1,"BF":1,"CF":3}}`, playing("BD=1 BE=1 BF=1 CF=3", none)),
  )
  text = `{"sheets":{"apricot-1":{"BD":1}},"margins":{"apricot-1":` + margin + "}}"
  expect json.decode<Logbook>(text).board_for(first_puzzle()) == expected.board_for(first_puzzle())
}

test "a species' sighting has its latest polygon" {
  var logbook = Logbook {}
  boards = [1, 2].map(serial => {
    puzzle = Puzzle.deal(PuzzleId { species: :candy, serial })
    logbook.record(puzzle.id, puzzle.finished())
    puzzle.finished()
  })

  expect triangles(boards[0]) != triangles(boards[1])
  expect logbook.sightings["candy"] == Sighting { serials: [1, 2], triangles: triangles(boards[1]) }
}

fn finishing(serials: [Serial]) -> Logbook {
  var logbook = Logbook {}
  for serial in serials {
    puzzle = Puzzle.deal(PuzzleId { species: :candy, serial })
    logbook.record(puzzle.id, puzzle.finished())
  }

  logbook
}

test "a merge keeps both tabs' finished puzzles, and the saved polygon if that's new too" {
  (base, own, other) = (finishing([1]), finishing([1, 2]), finishing([1, 3]))
  expect own.merged(base, base) == Logbook { ..own, last_played: base.last_played }
  expect base.merged(base, other) == other
  expect own.merged(base, other).sightings["candy"]
    == Sighting { ..other.sightings["candy"], serials: [1, 3, 2] }
}

test "saved strikes that break the rules are left out" {
  strikes = `{"AC":[4],"AJ":[2],"CF":[7,0,100,2,7],"BD":[3]}`
  text = `{"sheets":{"apricot-1":{"BD":1}},"margins":{"apricot-1":{"strikes":` + strikes + "}}}"
  board = json.decode<Logbook>(text).board_for(first_puzzle())
  expect board.strikes.map(it => "{it.chord.name()}={it.number}").sorted()
    == ["BD=3", "CF=2", "CF=7"]
}

test "the order in which numbers were struck makes no difference to a save" {
  [one, other] = [[2, 7], [7, 2]].map(numbers => {
    var board = copy first_puzzle().start, logbook = Logbook {}
    for number in numbers { board.strike(Strike { chord: named("CF"), number }) }
    logbook.record(first_puzzle().id, board)
    logbook
  }) else panic("two logbooks")

  expect not one.has_moves_beyond(other) and one.has_moves_beyond(playing("", none))
}
