// How the keys move about the band, and how digits make up a number.
import ./band { Place, last_column }
import ./board { Entry }
import ./frill { Frill }
import ./polygon { Chord, Sides }
import ./triangulation { numbers_are_small }

pub type Digit = Int where 0 <= it <= 9
pub type Direction = left | right | up | down

// The largest number in any frill of this size. These are Fibonacci's numbers.
pub table largest_number(sides: Sides) -> Entry {
  5    => 3
  6    => 5
  7    => 8
  8    => 13
  9    => 21
  else => 34
}

// A second digit is quick if it comes within this long of the first.
pub const quick_time = 2s

// The two-digit number that these make. After a pause, one that's too large for the frill can't
// have been meant.
pub fn join_digits(first: Digit, second: Digit, sides: Sides, is_quick: Bool) -> Entry? {
  number = first * 10 + second
  if number >= 10 and (is_quick or number <= largest_number(sides)) { number } else { none }
}

// Any number can be typed quickly, in any frill.
pub proof fn every_entry_can_be_typed(number: Entry, sides: Sides) {
  claim number <= 9 or join_digits(number / 10, number % 10, sides, true) == number
}

// Any number that a frill needs can be typed at any pace.
pub proof fn every_number_can_be_typed(frill: Frill, chord: Chord, is_quick: Bool) {
  require chord.high < frill.sides

  spec number = frill.number(chord)
  claim number <= 9
    or (number <= 99 and join_digits(number / 10, number % 10, frill.sides, is_quick) == number)

  numbers_are_small(frill, chord)
}

// The next inner place in a direction, or the same one at an edge. Up and down zigzag between two
// columns, so that they stay in line and, except from the last column, undo each other.
pub fn moved(place: Place, direction: Direction, sides: Sides) -> Place {
  column = place.column()
  zigzag = if column % 2 == 0 and column < last_column(sides) { column + 1 } else { column - 1 }
  (to, span) = match direction {
    :left => (column - 2, place.span)
    :right => (column + 2, place.span)
    :up => (zigzag, place.span - 1)
    :down => (zigzag, place.span + 1)
  }

  if not (0 <= to <= last_column(sides) and 2 <= span <= sides - 2) { return place }
  Place { start: (to - span) / 2, span }
}
