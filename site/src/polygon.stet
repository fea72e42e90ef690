// The polygon, and the straight lines between its corners.

pub type Sides = Int where 5 <= it <= 10

// Corners are numbered clockwise from 0, and are shown as letters.
pub type Corner = Int where 0 <= it < 10

// A line between two corners, which is either a side or a diagonal.
pub data Chord { low: Corner, high: Corner } where low < high

pub fn letter(corner: Corner) -> Text { "{Char(u8(65 + corner))}" }

// Counts round the polygon, so that the corner after the last is the first again.
pub fn corner_at(sides: Sides, position: Int) -> Corner {
  claim result < sides
  claim if -sides <= position < 0 { result == position + sides }
  claim if 0 <= position < sides { result == position }
  claim if sides <= position < 2 * sides { result == position - sides }

  position.floor_mod(sides)
}

pub fn Chord.between(a: Corner, b: Corner) -> Chord {
  require a != b

  Chord { low: min(a, b), high: max(a, b) }
}

pub fn Chord.name(self) -> Text { "{letter(@low)}{letter(@high)}" }

// Whether this chord's name is the earlier in the alphabet.
pub spec fn Chord.comes_before(self, other: Chord) -> Bool {
  (@low, @high) < (other.low, other.high)
}

pub fn Chord.touches(self, corner: Corner) -> Bool { @low == corner or @high == corner }

pub fn Chord.is_side(self, sides: Sides) -> Bool {
  @high - @low == 1 or (@low == 0 and @high == sides - 1)
}

pub fn Chord.is_diagonal(self, sides: Sides) -> Bool { @high < sides and not @is_side(sides) }

// The corner that a chord goes past, if it goes past just one.
pub fn Chord.skipped_corner(self, sides: Sides) -> Corner? {
  if @high - @low == 2 { return @low + 1 }
  if @high - @low == sides - 2 { corner_at(sides, @high + 1) } else { none }
}

pub fn Chord.crosses(self, other: Chord) -> Bool {
  // Two chords cross when they share no corner, and one has an end on each side of the other.
  claim result
    == (not @touches(other.low)
      and not @touches(other.high)
      and (@low < other.low < @high) != (@low < other.high < @high))

  @low < other.low < @high < other.high or other.low < @low < other.high < @high
}

pub fn diagonals(sides: Sides) -> List<Chord> {
  claim every chord: Chord { result.has(chord) == chord.is_diagonal(sides) }
  claim result.all_distinct(chord => chord)

  proof all_chords_are_listed_once()
  all_chords.filter(chord => chord.is_diagonal(sides))
}

pub proof fn diagonals_are_in_order(sides: Sides) {
  spec chords = diagonals(sides)
  claim every j in 0..chords.size {
    every i in 0..j { chords[i].comes_before(chords[j]) }
  }

  prove every i, chord in all_chords { position_of(chord) == i }
  prove every j in 0..all_chords.size {
    every i in 0..j { all_chords[i].comes_before(all_chords[j]) }
  }
}

const all_chords: List<Chord> = list_chords()

proof fn all_chords_are_listed_once() {
  claim all_chords.all_distinct(chord => chord)

  // A chord settles its own position in the list, which saves comparing every two.
  prove every i, chord in all_chords { position_of(chord) == i }
}

spec fn position_of(chord: Chord) -> Int {
  [0, 8, 15, 21, 26, 30, 33, 35, 36, 36][chord.low] + chord.high - 1
}

fn list_chords() -> List<Chord> {
  var chords = List<Chord>()
  for low in 0..10 {
    for high in low + 1..10 { chords.push(Chord { low, high }) }
  }

  chords
}
