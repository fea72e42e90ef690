// The lemmas behind `solved_board_is_a_frill`.
part of diamonds

// The number that the board shows between two corners, or else 0.
spec fn reading(board: Board, low: Int, high: Int) -> Int {
  if not (0 <= low < high < board.sides) { return 0 }
  known(board, Chord { low, high }) else 0
}

proof fn diamond_is_read(board: Board, chord: Chord) {
  require is_solved(board) and chord.is_diagonal(board.sides)

  spec (low, high) = (chord.low, chord.high)
  claim known(board, chord) is some(number) and number == reading(board, low, high)
  claim if high < board.sides - 1 {
    reading(board, low, high) * reading(board, low + 1, high + 1)
      == reading(board, low + 1, high) * reading(board, low, high + 1) + 1
  } else {
    reading(board, low, high) * reading(board, 0, low + 1)
      == reading(board, low + 1, high) * reading(board, 0, low) + 1
  }

  prove is_true_diamond(board, Place.of_chord(chord).diamond(board.sides))
}

proof fn solved_board_is_a_frieze(board: Board) {
  require is_solved(board)
  claim is_frieze(board.sides, (low, high) => reading(board, low, high))

  spec sides = board.sides
  prove every j in 0..sides {
    every i in 0..j { 1 <= reading(board, i, j) <= 99 }
  } by {
    if Chord { low: i, high: j }.is_diagonal(sides) {
      diamond_is_read(board, Chord { low: i, high: j })
    }
  }

  prove every j in 0..sides - 1 {
    every i in 0..j {
      reading(board, i, j) * reading(board, i + 1, j + 1)
        == reading(board, i + 1, j) * reading(board, i, j + 1) + 1
    }
  } by {
    if j > i + 1 { diamond_is_read(board, Chord { low: i, high: j }) }
  }

  prove every i in 0..sides - 1 {
    reading(board, i, sides - 1) * reading(board, 0, i + 1)
      == reading(board, i + 1, sides - 1) * reading(board, 0, i) + 1
  } by {
    if 0 < i < sides - 2 { diamond_is_read(board, Chord { low: i, high: sides - 1 }) }
  }
}
