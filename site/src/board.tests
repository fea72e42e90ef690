import ./helpers { board_with, named, some_frill }

test "a cut can't cross another, though it can share a corner or cross a larger number" {
  var board = board_with(6, "AC=1 BE=2")
  expect board.write(named("BD"), 1) fails Refusal.crossing(named("AC"))
  board.write(named("BD"), 2)
  board.write(named("AD"), 1)
  expect board.cuts() == [named("AC"), named("AD")]
}

test "erasing a cut makes way for one that crossed it" {
  var board = board_with(6, "AC=1")
  board.erase(named("AC"))
  board.write(named("BD"), 1)
  expect board.cuts() == [named("BD")]
}

test "givens, sides and chords outside the polygon can't be changed" {
  frill = some_frill(6)
  var board = Board(frill, [named("AD")])
  chord = named(each("AD", "AB", "AF", "AG"))
  expect board.write(chord, 7) fails Refusal.fixed
  expect board.erase(chord) fails Refusal.fixed
  expect board.numbers.size == 1 and board.number(named("AD")) == frill.number(named("AD"))
}
