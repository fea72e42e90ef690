import ./board { Strike }
import ./board_helpers { board_with, named }
import ./model { all_slicings }
import ./polygon { diagonals }
import ./puzzle { Puzzle, PuzzleId }
import ./species { Species }

fn diamond_after(name: Str, sides: Sides) -> Diamond { Place.of_chord(named(name)).diamond(sides) }

test "a diamond that can't hold is a dead end, and so is a corner whose count can't be met" {
  expect dead_end(board_with(7, "AC=2 BD=3 AD=5")) is none
  expect dead_end(board_with(7, "AC=2 BD=3 AD=4")) == :spoiled(diamond_after("AC", 7))
  expect dead_end(board_with(7, "AC=2 AD=4")) == :spoiled(diamond_after("AC", 7))
  expect dead_end(board_with(8, "BH=2 AD=1 AF=1")) == :corner(0)
}

test "a diamond that needs a struck number is a dead end, until that's written" {
  var board = board_with(7, "AC=2 BD=3")
  board.strike(Strike { chord: named("AD"), number: 4 })
  expect dead_end(board) is none
  board.strike(Strike { chord: named("AD"), number: 5 })
  expect dead_end(board) == :struck(diamond_after("AC", 7), named("AD"), 5)
  board.write(named("AD"), 5)
  expect dead_end(board) is none
}

test "a diamond that needs a 1 is a dead end only if that would cross a cut" {
  expect dead_end(board_with(9, "AC=3 AD=2")) is none
  expect dead_end(board_with(9, "AC=3 AD=2 CG=1"))
    == :crossing(diamond_after("AC", 9), named("BD"), named("CG"))
}

// The page's own warning goes by the hidden frill.
test "a sliced polygon is a dead end just when it isn't the answer's" {
  puzzle =
    Puzzle.deal(PuzzleId { species: each(Species.lemon, :dragon, :ghost, :aurora), serial: 1 })
  for slicing in all_slicings(puzzle.start.sides) {
    var board = copy puzzle.start
    for chord in diagonals(board.sides).filter(it => slicing.has_edge(it)) {
      board.write(chord, 1) catch _ {}
    }

    // A given may have refused one of the slicing's cuts.
    if board.cuts() != diagonals(board.sides).filter(it => slicing.has_edge(it)) { continue }
    expect (dead_end(board) is none) == puzzle.is_uncovered(board)
    if dead_end(board) is some(:slicing(given, number)) { expect number == slicing.number(given) }
  }
}
