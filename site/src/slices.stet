// What a board's cuts do to the polygon, and what the polygon tells the frill in return.
import json { Json }
import ./band { Place }
import ./board { Board, Entry }
import ./polygon { Chord, Corner, corner_at, diagonals, letter }

pub data Triangle { a: Corner, b: Corner, c: Corner }
Triangle is Json

pub fn Triangle.name(self) -> Text { letter(@a) + letter(@b) + letter(@c) }

fn are_joined(board: Board, a: Corner, b: Corner) -> Bool { board.number(Chord.between(a, b)) == 1 }

// The pieces of the polygon that have been cut down to three sides.
pub fn triangles(board: Board) -> List<Triangle> {
  var found = List<Triangle>()
  for a in 0..board.sides {
    for b in a + 1..board.sides {
      if not are_joined(board, a, b) { continue }
      for c in b + 1..board.sides {
        if are_joined(board, b, c) and are_joined(board, a, c) { found.push(Triangle { a, b, c }) }
      }
    }
  }

  found
}

// How many pieces meet at a corner, whatever their shapes.
pub fn pieces_at(board: Board, corner: Corner) -> Int {
  1 + board.numbers.count((chord, number) => number == 1 and chord.touches(corner))
}

// A corner is closed once every piece that meets there is a triangle.
pub fn is_closed(board: Board, corner: Corner) -> Bool {
  var previous = corner_at(board.sides, corner + 1)
  for step in 2..board.sides {
    next = corner_at(board.sides, corner + step)
    if not are_joined(board, corner, next) { continue }
    if not are_joined(board, previous, next) { return false }
    previous = next
  }

  true
}

// The number that the frill shows for a chord. Where nothing is written in the first inner row, a
// closed corner supplies its count of triangles.
pub fn known(board: Board, chord: Chord) -> Entry? {
  claim if board.number(chord) is some(number) { result == number }

  if board.number(chord) is some(number) { return number }
  corner = try chord.skipped_corner(board.sides)
  if is_closed(board, corner) { pieces_at(board, corner) } else { none }
}

pub fn is_counted(board: Board, chord: Chord) -> Bool {
  board.number(chord) is none and known(board, chord) is not none
}

// How many triangles the frill says there are at a corner.
pub fn count_at(board: Board, corner: Corner) -> Entry? {
  known(board, Place.of_corner(corner).chord(board.sides))
}

pub type Tally = unknown | short | met | wrong

// How a corner's pieces compare with its count.
pub fn tally(board: Board, corner: Corner) -> Tally {
  count = count_at(board, corner) else return :unknown
  pieces = pieces_at(board, corner)
  if pieces == count { return :met }
  if pieces > count or is_closed(board, corner) { :wrong } else { :short }
}

// The diagonals that could still be cut. Each is blank, crosses no cut, and ends at corners that
// have room for another triangle.
pub fn threads(board: Board) -> List<Chord> {
  has_room = List.filled_by(board.sides, corner => tally(board, corner) is :unknown | :short)
  diagonals(board.sides).filter(chord => {
    has_room[chord.low]
      and has_room[chord.high]
      and known(board, chord) is none
      and board.cut_across(chord) is none
  })
}

pub fn is_sliced(board: Board) -> Bool { board.cuts().size == board.sides - 3 }
