import ./board_helpers { Write, attempt, board_with, named, some_frill, write_all }

test "a cut can't cross another, though it can share a corner or cross a larger number" {
  var board = board_with(6, "AC=1 BE=2")
  expect board.write(named("BD"), 1) fails Refusal.crossing([named("AC")])
  board.write(named("BD"), 2)
  board.write(named("AD"), 1)
  expect board.cuts() == [named("AC"), named("AD")]
}

test "a refusal lists just the cuts in the way, in alphabetical order, whichever came first" {
  var board = board_with(8, "EG=1 CE=1 AG=1 BD=2 AE=1 AC=1")
  expect board.write(named("DH"), 1) fails Refusal.crossing([named("AE"), named("AG"), named("CE")])
}

test "erasing a cut makes way for one that crossed it" {
  var board = board_with(6, "AC=1")
  board.erase(named("AC"))
  board.write(named("BD"), 1)
  expect board.cuts() == [named("BD")]
}

test "cutting through mends just the cuts in the way, and replaces the bead's own number" {
  var board = board_with(7, "AC=1 AD=1 DF=1 CG=3 BD=5 CE=7")
  expect board.cut_through(named("CE"))
  expect board == board_with(7, "AC=1 CG=3 BD=5 CE=1")
}

test "a given can't be cut through, and then no other cut is mended either" {
  frill = some_frill(6)
  given = diagonals(6).first_where(it => frill.number(it) == 1) else panic("a frill has cuts")
  for chord in diagonals(6).filter(it => it.crosses(given)) {
    var board = Board(frill, [given])
    for other in diagonals(6).filter(it => it != given and it.crosses(chord)) {
      board.write(other, 1) catch _ { continue }
    }

    before = copy board
    expect not board.cut_through(chord) and board == before
  }
}

test "in a trial, pencil can be cut through unless there's ink in the way too" {
  var board = board_with(7, "AE=1 CG=3")
  board.open_trial(named("AC"))
  write_all(edit board, "AC=1 AD=1")
  before = copy board
  for name in ["BF", "CG"] {
    expect not board.cut_through(named(name)) and board == before
  }

  expect board.cut_through(named("BD")) and board.is_pencil(named("BD"))
  expect board.cuts() == [named("AD"), named("AE"), named("BD")] and board.guess() is none
}

test "givens, sides and chords outside the polygon can't be changed" {
  frill = some_frill(6)
  var board = Board(frill, [named("AD")])
  chord = named(each("AD", "AB", "AF", "AG"))
  expect board.write(chord, 7) fails Refusal.fixed
  expect board.erase(chord) fails Refusal.fixed
  expect not board.cut_through(chord)
  expect board.numbers.size == 1 and board.number(named("AD")) == frill.number(named("AD"))
}

test "a trial opens only on a blank bead, and only one at a time" {
  var board = board_with(7, "AC=1 AD=1 CE=5")

  // BD is C's count.
  for name in ["AC", "CE", "BD", "AB", "AH"] { expect not board.open_trial(named(name)) }
  expect board.open_trial(named("AF")) and not board.open_trial(named("DF"))
  expect board.trial?.bead == named("AF") and board.guess() is none
}

test "ink can't change in a trial, even where it's a corner's count" {
  var board = board_with(7, "AC=1 AD=1 CE=5")
  board.open_trial(named("AF"))
  chord = named(each("AC", "CE", "BD"))
  expect board.write(chord, 2) fails Refusal.locked
  expect board.erase(chord) fails Refusal.locked
}

test "a trial's numbers and the counts that they make are pencil, until it's kept or dropped" {
  before = board_with(7, "AD=1 CE=5")
  var board = copy before
  board.open_trial(named("AF"))
  write_all(edit board, "AF=2 BD=1")
  expect diagonals(7).filter(it => board.is_pencil(it)).map(it => it.name()) == ["AC", "AF", "BD"]
  expect board.guess() == 2

  var kept = copy board
  kept.keep_trial()
  expect kept == board_with(7, "AD=1 CE=5 AF=2 BD=1")
  board.drop_trial()
  expect board == before
}

test "ruling out needs a guess, and leaves the board from before with one more strike" {
  before = board_with(7, "AD=1 CE=5")
  var board = copy before
  expect not board.rule_out()
  for guess in [12, 3, 12] {
    board.open_trial(named("AF"))
    write_all(edit board, "BD=1")
    expect not board.rule_out()
    write_all(edit board, "AF={guess}")
    expect board.rule_out()
  }

  expect board.struck_from(named("AF")) == [3, 12]
  for number in [3, 12] { board.lift(Strike { chord: named("AF"), number }) }
  expect board == before
}

test "a strike is hidden by a number or a count, and can't be lifted in a trial" {
  strike = Strike { chord: named("AC"), number: 2 }
  var board = board_with(7, "AD=1")
  board.strike(strike)
  for entry in ["AC=2", "AC=7", "BD=1"] {
    write_all(edit board, entry)
    expect board.struck_from(strike.chord) == [] and not board.is_struck(strike.chord, 2)
    board.erase(named(entry))
    expect board.struck_from(strike.chord) == [2] and board.is_struck(strike.chord, 2)
  }

  board.open_trial(named("AF"))
  board.lift(strike)
  expect board.struck_from(strike.chord) == [2]
}

// That no written ink changes is proved, but not that a corner's count doesn't.
test "whatever showed before a trial shows all through it, and all the rest is pencil" (
  sides: Sides,
  inked: [Write; 4],
  penciled: List<Write>,
) {
  var before = board_with(sides, "")
  for write in inked { attempt(edit before, write) }

  var board = copy before
  board.open_trial(blanks(board).first() else return)
  for write in penciled {
    attempt(edit board, write)
    for chord in diagonals(sides) {
      (was, now) = (known(before, chord), known(board, chord))
      expect (was is none or now == was) and board.is_pencil(chord) == (now != was)
    }
  }

  board.drop_trial()
  expect board == before and board.numbers.keys() == before.numbers.keys()
}
