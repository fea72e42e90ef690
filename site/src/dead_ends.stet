// Where a trial can go no further without breaking a rule. This never sees the hidden frill.
import ./band { Diamond, Place }
import ./board { Board, Entry }
import ./diamonds { all_diamonds, is_listed, verdict, verdict_is_right }
import ./frill { Frill, across_is_number, across_is_positive, cuts_never_cross, ptolemy_round }
import ./polygon { Chord, Corner, Sides }
import ./slices { count_at, is_sliced, known, tally }

pub type DeadEnd =
  | spoiled(Diamond)                                       // It's marked ≠.
  | corner(Corner)                                         // Its cuts don't agree with its count.
  | struck(diamond: Diamond, blank: Chord, number: Entry)  // The diamond needs a struck number.
  // The diamond needs a 1 that would cross a cut.
  | crossing(diamond: Diamond, blank: Chord, cut: Chord)
  // The polygon is all triangles, which make a given another number.
  | slicing(given: Chord, number: Int)

spec fn needs(board: Board, diamond: Diamond, blank: Chord, number: Entry) -> Bool {
  diamond.chords().has(blank)
    and known(board, blank) is none
    and verdict(board, diamond) == :needs(number)
}

// Whether the board bears out what a hint says of a dead end.
pub spec fn is_on_board(board: Board, end: DeadEnd) -> Bool {
  match end {
    :spoiled(diamond) => is_listed(board.sides, diamond) and verdict(board, diamond).is_wrong()
    :corner(corner) => corner < board.sides and tally(board, corner) is :wrong
    :struck(diamond, blank, number) => is_listed(board.sides, diamond)
      and needs(board, diamond, blank, number)
      and board.is_struck(blank, number)
    :crossing(diamond, blank, cut) => is_listed(board.sides, diamond)
      and needs(board, diamond, blank, 1)
      and board.is_cut(cut)
      and cut.crosses(blank)
    :slicing(given, number) => is_sliced(board)
      and board.is_given(given)
      and board.numbers.get(given) is some(it)
      and it != number
  }
}

// Whether a diamond can't hold, or needs a number that's struck or a 1 that would cross a cut.
pub spec fn is_stuck(board: Board, diamond: Diamond) -> Bool {
  verdict(board, diamond).is_wrong()
    or (verdict(board, diamond) is :needs(number) and any blank in diamond.chords() {
      known(board, blank) is none
        and (board.is_struck(blank, number)
          or (number == 1 and board.cut_across(blank) is not none))
    })
}

// What the page already warns of comes first.
pub fn dead_end(board: Board) -> DeadEnd? {
  claim if result is some(end) { is_on_board(board, end) }
  claim if result is none {
    (every diamond in all_diamonds(board.sides) { not is_stuck(board, diamond) })
      and every corner in 0..board.sides { tally(board, corner) is not :wrong }
  }

  // Nobody is told to rule out a guess while the board has no mistake.
  claim every frill: Frill {
    if board.allows(frill) { result is none }
  }

  diamonds = all_diamonds(board.sides)
  if diamonds.first_where(it => verdict(board, it).is_wrong()) is some(diamond) {
    prove every frill: Frill { not board.fits(frill) } by {
      verdict_is_right(board, frill, diamond)
    }

    return :spoiled(diamond)
  }

  for corner in 0..board.sides {
    if tally(board, corner) is :wrong { return :corner(corner) }
  }

  if wrong_slicing(board) is some(end) { return end }
  for diamond in diamonds {
    if blocked(board, diamond) is some(end) { return end }
  }

  none
}

fn blocked(board: Board, diamond: Diamond) -> DeadEnd? {
  proved require is_listed(board.sides, diamond)
  claim every frill: Frill {
    if board.allows(frill) { result is none }
  } by {
    verdict_is_right(board, frill, diamond)
    if result is some(:crossing(_, chord, cut)) { cuts_never_cross(frill, cut, chord) }
  }

  :needs(number) = verdict(board, diamond) else return none
  blank = try diamond.chords().first_where(it => known(board, it) is none)
  if board.is_struck(blank, number) { return :struck(diamond, blank, number) }
  if number == 1 { :crossing(diamond, blank, try board.cut_across(blank)) } else { none }
}

fn wrong_slicing(board: Board) -> DeadEnd? {
  if not is_sliced(board) { return none }
  for chord, given in board.numbers {
    if board.is_given(chord)
        and number_from_counts(board, chord) is some(number)
        and number != given {
      return :slicing(chord, number)
    }
  }

  none
}

// The number that the corners' counts make a diagonal. Along a slanting line of the frill, each is
// a count times the number before it, less the one before that.
fn number_from_counts(board: Board, chord: Chord) -> Int? {
  require chord.high < board.sides
  claim every frill: Frill {
    if board.fits(frill) and result is some(number) { number == frill.number(chord) }
  } by {
    across_is_number(frill, chord.low, chord.high)
  }

  var before = 0, number = 1
  for corner in chord.low + 1..chord.high {
    invariant every frill: Frill {
      if board.fits(frill) {
        before == frill.across(chord.low, corner - 1) and number == frill.across(chord.low, corner)
      }
    }

    count = try count_at(board, corner)

    // This is Ptolemy's rule, for the chord's first corner and three that are in a row.
    prove every frill: Frill {
      if board.fits(frill) {
        frill.across(chord.low, corner + 1) == count * number - before
      }
    } by {
      across_is_positive(frill, corner - 1, corner)
      across_is_positive(frill, corner, corner + 1)
      ptolemy_round(frill, chord.low, corner - 1, corner, corner + 1)
    }

    (before, number) = (number, count * number - before)
  }

  number
}

// The bead at which the trouble shows.
pub fn DeadEnd.chord(self, sides: Sides) -> Chord {
  match self {
    :spoiled(diamond) => diamond.left
    :corner(corner) => Place.of_corner(corner).chord(sides)
    :struck(_, blank, _) | :crossing(_, blank, _) => blank
    :slicing(given, _) => given
  }
}

pub fn DeadEnd.diamond(self) -> Diamond? {
  match self {
    :spoiled(diamond) | :struck(diamond, _, _) | :crossing(diamond, _, _) => diamond
    :corner(_) | :slicing(_, _) => none
  }
}
