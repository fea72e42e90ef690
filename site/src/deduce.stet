// Reasons about a board as a player would, without seeing the hidden frill. This both vets the
// puzzles and gives the hints, so a hint is always a step that the player could have found.
import ./band { Diamond }
import ./board { Board, Entry }
import ./diamonds { Sum, all_diamonds, is_solved, verdict }
import ./polygon { Chord, Corner }
import ./slices { count_at, known, pieces_at, threads }

// Nobody wants to follow up more pairs of factors than this.
const most_pairs_to_try = 4

// Each method includes the ones before it.
pub type Method = diamonds | polygon | trial

pub type Reason =
  | diamond(Diamond)  // Its other three numbers are known.
  | corner(Corner)    // It needs all the threads that it has left.
  | uncrossed         // No cut could ever cross this thread.
  | trial(Pair)       // The pair's other factors all lead to dead ends.

pub data Step { chord: Chord, number: Entry, reason: Reason }

// Two blanks that face each other across a diamond, whose other two numbers are known.
pub data Pair { diamond: Diamond, first: Chord, second: Chord, product: Int }

pub fn next_step(board: Board, method: Method) -> Step? {
  if diamond_step(board) is some(step) { return step }
  if method == :diamonds { return none }
  open = threads(board)
  if polygon_step(board, open) is some(step) { return step }
  if method == :polygon { none } else { trial_step(board, open) }
}

pub fn can_solve(start: Board, method: Method) -> Bool {
  var board = copy start
  while next_step(board, method) is some(step) {
    board.write(step.chord, step.number) catch _ { return false }
  }

  is_solved(board)
}

fn diamond_step(board: Board) -> Step? {
  for diamond in all_diamonds(board.sides) {
    :needs(number) = verdict(board, diamond) else continue
    chord = try diamond.chords().first_where(it => known(board, it) is none)
    return Step { chord, number, reason: :diamond(diamond) }
  }

  none
}

fn polygon_step(board: Board, open: [Chord]) -> Step? {
  for corner in 0..board.sides {
    count = count_at(board, corner) else continue
    left = open.filter(chord => chord.touches(corner))
    if left.first() is some(chord) and left.size == count - pieces_at(board, corner) {
      return Step { chord, number: 1, reason: :corner(corner) }
    }
  }

  chord = try open.first_where(it => not open.any(other => other.crosses(it)))
  Step { chord, number: 1, reason: :uncrossed }
}

// The pairs that have the fewest factors are tried first, since they're the least work.
fn trial_step(board: Board, open: [Chord]) -> Step? {
  trials = pairs(board).map(pair => (pair, factors(pair, open)))
  for (pair, choices) in trials.sorted_by(((_, choices)) => choices.size) {
    if choices.size > most_pairs_to_try { break }
    if choices.filter(choice => survives(board, pair, choice)) is [(number, _)] {
      return Step { chord: pair.first, number, reason: :trial(pair) }
    }
  }

  none
}

fn pairs(board: Board) -> List<Pair> {
  var found = List<Pair>()
  for diamond in all_diamonds(board.sides) {
    match Sum.of(board, diamond) {
      Sum { left: none, right: none, top: some(top), bottom: some(bottom) } => {
        found.push(Pair {
          diamond,
          first: diamond.left,
          second: diamond.right,
          product: top * bottom + 1,
        })
      }
      Sum { left: some(left), right: some(right), top: none, bottom: none } => {
        found.push(Pair {
          diamond,
          first: diamond.top,
          second: diamond.bottom,
          product: left * right - 1,
        })
      }
      else => {}
    }
  }

  found
}

// The ways to fill a pair's two blanks. A 1 is a cut, so it can only go on an open thread.
fn factors(pair: Pair, open: [Chord]) -> List<(Entry, Entry)> {
  var found = List<(Entry, Entry)>()
  for first in 1..=min(pair.product, 99) {
    if pair.product % first != 0 { continue }
    second = Entry.of(pair.product / first) else continue
    if (first > 1 or open.has(pair.first)) and (second > 1 or open.has(pair.second)) {
      found.push((first, second))
    }
  }

  found
}

// Pencils in the two numbers and follows the diamonds, to see whether anything goes wrong.
fn survives(start: Board, pair: Pair, choice: (Entry, Entry)) -> Bool {
  var board = copy start
  {
    board.write(pair.first, choice.0)
    board.write(pair.second, choice.1)
    while diamond_step(board) is some(step) { board.write(step.chord, step.number) }
  } catch _ {
    return false
  }

  not all_diamonds(board.sides).any(diamond => verdict(board, diamond).is_wrong())
}
