import random
import ./board { Board }
import ./frill { Frill }
import ./polygon { Chord, Sides }

// The chord with a name such as "AC".
pub fn named(name: Str) -> Chord { Chord.between(Int(name[0]) - 65, Int(name[1]) - 65) }

pub fn some_frill(sides: Sides, seed: Int = 0) -> Frill {
  var rng = random.new(seed)
  Frill.grow(sides, edit rng)
}

// A board that has no givens, and entries such as "AC=1 BE=5".
pub fn board_with(sides: Sides, entries: Str) -> Board {
  var board = Board(some_frill(sides), [])
  write_all(edit board, entries)
  board
}

pub fn write_all(edit board: Board, entries: Str) {
  for entry in entries.words() {
    text = entry.utf8_lossy()
    number = text[3..].to_int() else panic("not a number")
    board.write(named(text), number) catch _ { panic("{text} was refused") }
  }
}
