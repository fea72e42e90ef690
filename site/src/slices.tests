import ./board_helpers { board_with }
import ./model { all_slicings }

test "a corner gives the frill its count only once all its pieces are triangles" {
  expect count_at(board_with(7, "AC=1"), 0) is none
  expect count_at(board_with(7, "AC=1 AD=1 AF=1"), 0) is none
  expect count_at(board_with(7, "AC=1 AD=1 AF=1 DF=1"), 0) == 4
  expect count_at(board_with(7, "AC=1 AD=1"), 2) == 2
}

test "a corner's tally compares its pieces with the first inner row" {
  expect tally(board_with(6, "AC=1"), 0) == :unknown
  expect tally(board_with(6, "AC=1 BF=3"), 0) == :short
  expect tally(board_with(6, "AC=1 AD=1 BF=3"), 0) == :met
  expect tally(board_with(6, "AC=1 AD=1 BF=2"), 0) == :wrong
  expect tally(board_with(6, "AC=1 CF=1 BF=4"), 0) == :wrong
}

test "a thread goes when it has a number, is crossed, or ends at a corner that's full" {
  names = threads(board_with(7, "AC=1 BG=2 DF=3")).map(chord => chord.name())
  expect names == ["CE", "CF", "CG", "DG", "EG"]
}

test "every slicing has the model's triangles and counts" {
  sides: Sides = each(5, 6, 7, 8, 9, 10)
  for slicing in all_slicings(sides) {
    var board = board_with(sides, "")
    for chord in diagonals(sides).filter(it => slicing.has_edge(it)) {
      expect not is_sliced(board)
      board.write(chord, 1)
    }

    expect is_sliced(board) and threads(board).is_empty()
    expect triangles(board).size == sides - 2
    expect triangles(board).all(it => slicing.triangles.has([it.a, it.b, it.c]))
    for corner in 0..sides { expect count_at(board, corner) == slicing.count_at(corner) }
  }
}
