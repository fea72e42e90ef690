import ./board_helpers { board_with, named, some_frill }

test "three numbers of a diamond settle the fourth, or rule it out" {
  expect Sum { left: 3, right: none, top: 1, bottom: 5 }.verdict() == :needs(2)
  expect Sum { left: 3, right: 5, top: none, bottom: 2 }.verdict() == :needs(7)
  expect Sum { left: none, right: 4, top: 1, bottom: 5 }.verdict() == :impossible
  expect Sum { left: 3, right: none, top: none, bottom: 5 }.verdict() == :waiting
}

test "a diamond that would need a zero is impossible" {
  expect Sum { left: 1, right: 1, top: 1, bottom: none }.verdict() == :impossible
}

test "a full frill is solved, until any one of its numbers is changed" (sides: Sides, seed: u8) {
  frill = some_frill(sides, seed)
  var board = board_with(sides, "")
  for chord in diagonals(sides) { board.write(chord, frill.number(chord)) }
  expect is_solved(board) and blanks(board).is_empty()

  chord = diagonals(sides)[Int(seed) % diagonals(sides).size]
  board.write(chord, frill.number(chord) + 1)
  expect not is_solved(board)
}

test "the border's ones and the polygon's counts are known numbers" {
  expect not has_foothold(board_with(6, "AC=2"))
  expect has_foothold(board_with(6, "AC=2 BD=2"))

  // These two cuts close the corner C, which puts a 2 in BD, next to the 1 in AC.
  board = board_with(8, "AC=1 AD=1")
  expect not blanks(board).has(named("BD"))
  expect verdict(board, Place.of_chord(named("AC")).diamond(8)) == :holds
}

test "every diamond in the band is on the list, or its mirror image is" (sides: Sides) {
  listed = all_diamonds(sides)
  for start in -10..20 {
    for span in 2..=sides - 2 {
      diamond = Place { start, span }.diamond(sides)
      mirrored = Diamond { ..diamond, top: diamond.bottom, bottom: diamond.top }
      expect listed.has(diamond) or listed.has(mirrored)
    }
  }
}
