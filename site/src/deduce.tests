import ./board_helpers { board_with, named, some_frill }
import ./polygon { Sides, diagonals }

test "a diamond with three numbers gives the fourth" {
  step = next_step(board_with(6, "AC=2 BD=3"), :diamonds) else panic("no step")
  expect step.chord == named("AD") and step.number == 5 and step.reason is :diamond(_)
}

test "a corner that needs all of its threads has them cut" {
  board = board_with(7, "BG=3 AC=2 AE=3")
  expect polygon_step(board, threads(board))
    == Step { chord: named("AD"), number: 1, reason: :corner(0) }
}

test "a four-sided piece is cut the one way that's left" {
  board = board_with(8, "AC=1 CE=1 EG=1 AG=1 AE=2")
  expect polygon_step(board, threads(board))
    == Step { chord: named("CG"), number: 1, reason: :uncrossed }
}

test "a blank board gives no step" {
  expect next_step(board_with(7, ""), :factors) is none
  expect not can_solve(board_with(7, ""), :factors)
}

test "no step ever disagrees with the frill that the givens came from" (
  sides: Sides,
  seed: u16,
  picks: [u8; 7],
) {
  frill = some_frill(sides, seed)
  chords = diagonals(sides)
  var board = Board(frill, picks.map(pick => chords[Int(pick) % chords.size]))
  while next_step(board, :factors) is some(step) {
    expect known(board, step.chord) is none and step.number == frill.number(step.chord)
    board.write(step.chord, step.number)
  }
}
