import ./hints { hint_for }
import ./polygon { diagonals }
import ./puzzle { Puzzle, PuzzleId }
import ./species { Species }

// Whether a number is followed by a stop or a comma, and then by another.
fn runs_numbers_together(text: Str) -> Bool {
  bytes = text.replace(" ", "").into_bytes()
  for i in 2..bytes.size {
    if bytes[i - 2].is_digit() and bytes[i - 1] is '.' | ',' and bytes[i].is_digit() { return true }
  }

  false
}

expect runs_numbers_together("if it’s 1. 30 to go") and not runs_numbers_together("1. So 30")

test "no prompt or hint, from a puzzle's start to its end, runs two numbers together" {
  species = Species.all[each(0..16)]
  puzzle = Puzzle.deal(PuzzleId { species, serial: 1 })
  var board = copy puzzle.start
  while hint_for(puzzle, board) is some(hint) {
    var texts: List<Text> = [hint.explain(board), prompt(board, none, none).text]
    for chord in diagonals(board.sides) { texts.push(prompt(board, chord, none).text) }
    expect texts.filter(text => runs_numbers_together(text)) == []
    board.write(hint.chord(board.sides), hint.number() else panic("there's no mistake"))
  }
}
