// What a board's cuts do to the polygon, and what the polygon tells the frill in return.
import json { Json }
import ./band { Place }
import ./board { Board, Entry }
import ./frill { Frill, across_is_number, across_is_positive, cuts_never_cross, ptolemy_round }
import ./polygon { Chord, Corner, Sides, corner_at, diagonals, letter }
import ./triangulation { first_row_counts_triangles, nothing_is_left_to_cut }

part proofs/slices

pub data Triangle { a: Corner, b: Corner, c: Corner }
Triangle is Json

pub fn Triangle.name(self) -> Text { letter(@a) + letter(@b) + letter(@c) }

fn are_joined(board: Board, a: Corner, b: Corner) -> Bool {
  require a != b
  claim never panics

  board.number(Chord.between(a, b)) == 1
}

// The same for two positions, which go on counting round the polygon past its last corner.
pub spec fn joins(board: Board, from: Int, to: Int) -> Bool {
  (a, b) = (corner_at(board.sides, from), corner_at(board.sides, to))
  a != b and are_joined(board, a, b)
}

// Whether the lines from a corner to `near` and to `far` are the two edges of one piece.
pub spec fn bound_a_piece(board: Board, corner: Corner, near: Int, far: Int) -> Bool {
  joins(board, corner, near)
    and joins(board, corner, far)
    and every between in near + 1..far { not joins(board, corner, between) }
}

spec fn is_triangle(board: Board, it: Triangle) -> Bool {
  it.a < it.b < it.c < board.sides
    and joins(board, it.a, it.b)
    and joins(board, it.b, it.c)
    and joins(board, it.a, it.c)
}

// The pieces of the polygon that have been cut down to three sides.
pub fn triangles(board: Board) -> List<Triangle> {
  claim every it: Triangle { result.has(it) == is_triangle(board, it) }

  var found = List<Triangle>()
  for a in 0..board.sides {
    for b in a + 1..board.sides {
      if not are_joined(board, a, b) { continue }
      for c in b + 1..board.sides {
        invariant every it: Triangle {
          found.has(it) == (is_triangle(board, it) and (it.a, it.b, it.c) < (a, b, c))
        }

        if are_joined(board, b, c) and are_joined(board, a, c) { found.push(Triangle { a, b, c }) }
      }
    }
  }

  found
}

// How many pieces meet at a corner, whatever their shapes.
pub fn pieces_at(board: Board, corner: Corner) -> Int {
  claim if corner < board.sides {
    result == range_list(corner + 2, corner + board.sides).count(far => joins(board, corner, far))
  }

  proof if corner < board.sides { count_cuts_round(board, corner) }
  1 + board.numbers.count((chord, number) => number == 1 and chord.touches(corner))
}

// A corner is closed once every piece that meets there is a triangle.
pub fn is_closed(board: Board, corner: Corner) -> Bool {
  claim if corner < board.sides {
    result == every far in corner + 2..corner + board.sides {
      every near in corner + 1..far {
        if bound_a_piece(board, corner, near, far) { joins(board, near, far) }
      }
    }
  }

  var previous = corner_at(board.sides, corner + 1)
  spec var last = corner + 1
  for step in 2..board.sides {
    invariant corner < last < corner + step and previous == corner_at(board.sides, last)
    invariant if corner < board.sides {
      joins(board, corner, last)
        and every between in last + 1..corner + step { not joins(board, corner, between) }
    }

    invariant if corner < board.sides {
      every far in corner + 2..corner + step {
        every near in corner + 1..far {
          if bound_a_piece(board, corner, near, far) { joins(board, near, far) }
        }
      }
    }

    next = corner_at(board.sides, corner + step)
    if not are_joined(board, corner, next) { continue }
    if not are_joined(board, previous, next) { return false }
    previous = next
    spec last = corner + step
  }

  true
}

// The number that the frill shows for a chord. Where nothing is written in the first inner row, a
// closed corner supplies its count of triangles.
pub fn known(board: Board, chord: Chord) -> Entry? {
  claim if board.number(chord) is some(number) { result == number }

  claim every corner in 0..board.sides {
    if chord == Place.of_corner(corner).chord(board.sides) and board.number(chord) is none {
      (result is not none) == is_closed(board, corner)
        and (result is none or result == pieces_at(board, corner))
    }
  }

  // While the board has no mistake, a count that a corner supplies is right too.
  claim every frill: Frill {
    if board.fits(frill) and chord.high < board.sides and result is some(number) {
      number == frill.number(chord)
    }
  } by {
    if chord.skipped_corner(board.sides) is some(corner) and is_closed(board, corner) {
      closed_corner_is_right(board, frill, corner)
    }
  }

  if board.number(chord) is some(number) { return number }
  corner = try chord.skipped_corner(board.sides)
  if is_closed(board, corner) { pieces_at(board, corner) } else { none }
}

pub fn is_counted(board: Board, chord: Chord) -> Bool {
  board.number(chord) is none and known(board, chord) is not none
}

// How many triangles the frill says there are at a corner.
pub fn count_at(board: Board, corner: Corner) -> Entry? {
  known(board, Place.of_corner(corner).chord(board.sides))
}

pub type Tally = unknown | short | met | wrong

// How a corner's pieces compare with its count.
pub fn tally(board: Board, corner: Corner) -> Tally {
  // A corner is never marked wrong unless the board has a mistake.
  claim every frill: Frill {
    if board.fits(frill) and corner < board.sides { result != :wrong }
  } by {
    pieces_never_exceed_count(board, frill, corner)
  }

  count = count_at(board, corner) else return :unknown
  pieces = pieces_at(board, corner)
  if pieces == count { return :met }
  if pieces > count or is_closed(board, corner) { :wrong } else { :short }
}

// The diagonals that could still be cut. Each is blank, crosses no cut, hasn't had its 1 struck,
// and ends at corners that have room for another triangle.
pub fn threads(board: Board) -> List<Chord> {
  claim result.all_distinct(chord => chord)
  claim every chord: Chord {
    result.has(chord)
      == (chord.is_diagonal(board.sides)
        and known(board, chord) is none
        and board.cut_across(chord) is none
        and not board.is_struck(chord, 1)
        and tally(board, chord.low) is :unknown | :short
        and tally(board, chord.high) is :unknown | :short)
  }

  has_room = List.filled_by(board.sides, corner => tally(board, corner) is :unknown | :short)
  diagonals(board.sides).filter(chord => {
    has_room[chord.low]
      and has_room[chord.high]
      and known(board, chord) is none
      and board.cut_across(chord) is none
      and not board.is_struck(chord, 1)
  })
}

// While the board has no mistake, every cut that's still to be made has a thread.
pub proof fn right_cut_keeps_its_thread(board: Board, frill: Frill, chord: Chord) {
  require board.allows(frill) and chord.is_diagonal(board.sides)
  require frill.number(chord) == 1 and not board.is_cut(chord)
  claim threads(board).has(chord)

  if known(board, chord) is not none { count_of_one_is_written(board, chord) }
  if board.cut_across(chord) is some(cut) { cuts_never_cross(frill, cut, chord) }
  missing_cut_leaves_room(board, frill, chord, chord.low)
  missing_cut_leaves_room(board, frill, chord, chord.high)
}

// If a corner has just as many threads as it lacks pieces, each of them is a cut.
pub proof fn needed_thread_is_cut(board: Board, frill: Frill, corner: Corner, chord: Chord) {
  require board.allows(frill) and threads(board).has(chord) and chord.touches(corner)
  require count_at(board, corner) is some(count)
    and count == pieces_at(board, corner) + threads(board).count(it => it.touches(corner))
  claim frill.number(chord) == 1

  if frill.number(chord) != 1 { spare_thread_is_one_too_many(board, frill, corner, chord) }
}

pub proof fn uncrossed_thread_is_cut(board: Board, frill: Frill, chord: Chord) {
  require board.allows(frill) and threads(board).has(chord)
  require every other in threads(board) { not other.crosses(chord) }
  claim frill.number(chord) == 1

  if frill.number(chord) != 1 { nothing_is_left_to_cut(frill, chord) }
  prove every cut: Chord {
    if cut.is_diagonal(board.sides) and frill.number(cut) == 1 { not cut.crosses(chord) }
  } by {
    if not board.is_cut(cut) { right_cut_keeps_its_thread(board, frill, cut) }
  }
}

pub fn is_sliced(board: Board) -> Bool { board.cuts().size == board.sides - 3 }
