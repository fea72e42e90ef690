// What tests share to make boards, with no page.
import random
import ./board { Board, Entry }
import ./frill { Frill }
import ./polygon { Chord, Sides, diagonals }

// The chord with a name such as "AC".
pub fn named(name: Str) -> Chord { Chord.between(Int(name[0]) - 65, Int(name[1]) - 65) }

pub fn some_frill(sides: Sides, seed: Int = 0) -> Frill {
  var rng = random.new(seed)
  Frill.grow(sides, edit rng)
}

// A board that has no givens, and entries such as "AC=1 BE=5".
pub fn board_with(sides: Sides, entries: Str) -> Board {
  var board = Board(some_frill(sides), [])
  write_all(edit board, entries)
  board
}

pub fn write_all(edit board: Board, entries: Str) {
  for entry in entries.words() {
    text = entry.utf8_lossy()
    number = text[3..].to_int() else panic("not a number")
    board.write(named(text), number) catch _ { panic("{text} was refused") }
  }
}

// A write for a test to generate. Half are cuts, so that corners close and give their counts. The
// rest write `number`, or erase if that's none.
pub data Write { pick: u8, is_cut: Bool, number: Entry? }

// The diagonal that a generated number picks.
pub fn diagonal_at(board: Board, pick: u8) -> Chord {
  chords = diagonals(board.sides)
  chords[Int(pick) % chords.size]
}

// A write that's refused changes nothing.
pub fn attempt(edit board: Board, write: Write) {
  chord = diagonal_at(board, write.pick)
  entry: Entry? = if write.is_cut { 1 } else { write.number }
  (if entry is some(number) { board.write(chord, number) } else { board.erase(chord) }) catch _ {}
}
