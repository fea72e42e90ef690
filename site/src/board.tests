import ./helpers { board_with, named, some_frill, write_all }

test "a cut can't cross another, though it can share a corner or cross a larger number" {
  var board = board_with(6, "AC=1 BE=2")
  expect board.write(named("BD"), 1) fails Refusal.crossing(named("AC"))
  board.write(named("BD"), 2)
  board.write(named("AD"), 1)
  expect board.cuts() == [named("AC"), named("AD")]
}

test "erasing a cut makes way for one that crossed it" {
  var board = board_with(6, "AC=1")
  board.erase(named("AC"))
  board.write(named("BD"), 1)
  expect board.cuts() == [named("BD")]
}

test "givens, sides and chords outside the polygon can't be changed" {
  frill = some_frill(6)
  var board = Board(frill, [named("AD")])
  chord = named(each("AD", "AB", "AF", "AG"))
  expect board.write(chord, 7) fails Refusal.fixed
  expect board.erase(chord) fails Refusal.fixed
  expect board.numbers.size == 1 and board.number(named("AD")) == frill.number(named("AD"))
}

test "a trial opens only on a blank bead, and only one at a time" {
  var board = board_with(7, "AC=1 AD=1 CE=5")

  // BD is C's count.
  for name in ["AC", "CE", "BD", "AB", "AH"] { expect not board.open_trial(named(name)) }
  expect board.open_trial(named("AF")) and not board.open_trial(named("DF"))
  expect board.trial?.bead == named("AF") and board.guess() is none
}

test "ink can't change in a trial, even where it's a corner's count" {
  var board = board_with(7, "AC=1 AD=1 CE=5")
  board.open_trial(named("AF"))
  chord = named(each("AC", "CE", "BD"))
  expect board.write(chord, 2) fails Refusal.ink
  expect board.erase(chord) fails Refusal.ink
}

test "a trial's numbers and the counts that they make are pencil, until it's kept or dropped" {
  before = board_with(7, "AD=1 CE=5")
  var board = copy before
  board.open_trial(named("AF"))
  write_all(edit board, "AF=2 BD=1")
  expect diagonals(7).filter(it => board.is_pencil(it)).map(it => it.name()) == ["AC", "AF", "BD"]
  expect board.guess() == 2

  var kept = copy board
  kept.keep_trial()
  expect kept == board_with(7, "AD=1 CE=5 AF=2 BD=1")
  board.drop_trial()
  expect board == before
}
