// Reasons about a board as a player would, without seeing the hidden frill. This both vets the
// puzzles and gives the hints, so a hint is always a step that the player could have found.
import ./band { Diamond }
import ./board { Board, Entry }
import ./diamonds {
  Sum, all_diamonds, is_listed, is_solved, listed_diamond_holds, shows,
  solved_board_shows_its_frill, verdict, verdict_is_right,
}
import ./frill { Frill }
import ./polygon { Chord, Corner, diagonals }
import ./slices {
  count_at, known, needed_thread_is_cut, pieces_at, right_cut_keeps_its_thread, threads,
  uncrossed_thread_is_cut,
}
import ./triangulation { numbers_are_small }

// Nobody wants to follow up more pairs of factors than this.
const most_pairs_to_try = 4

// Each method includes the ones before it.
pub type Method = diamonds | polygon | factors

pub type Reason =
  | diamond(Diamond)  // Its other three numbers are known.
  | corner(Corner)    // It needs all the threads that it has left.
  | uncrossed         // No cut could ever cross this thread.
  | factors(Pair)     // The pair's other factors all lead to dead ends.

pub data Step { chord: Chord, number: Entry, reason: Reason }

// Two blanks that face each other across a diamond, whose other two numbers are known.
pub data Pair { diamond: Diamond, first: Chord, second: Chord, product: Int }

pub spec fn is_blank(board: Board, chord: Chord) -> Bool {
  chord.is_diagonal(board.sides) and known(board, chord) is none
}

// Whether a step fills a blank with the number that it has in every frill that the board allows.
pub spec fn is_forced(board: Board, step: Step) -> Bool {
  is_blank(board, step.chord) and every frill: Frill {
    if board.allows(frill) { step.number == frill.number(step.chord) }
  }
}

// Whether the board bears out what a hint says of the step.
pub spec fn has_true_reason(board: Board, step: Step) -> Bool {
  open = threads(board)
  match step.reason {
    :diamond(diamond) => is_listed(board.sides, diamond)
      and diamond.chords().has(step.chord)
      and verdict(board, diamond) == :needs(step.number)
    :corner(corner) => step.number == 1
      and step.chord.touches(corner)
      and count_at(board, corner) is some(count)
      and count == pieces_at(board, corner) + open.count(it => it.touches(corner))
    :uncrossed => step.number == 1 and every other in open { not other.crosses(step.chord) }
    :factors(pair) => step.chord == pair.first and is_pair(board, pair)
  }
}

pub fn next_step(board: Board, method: Method) -> Step? {
  // A hint in a trial only follows the diamonds.
  require board.trial is none or method == :diamonds
  claim never panics
  claim terminates
  claim if result is some(step) { is_forced(board, step) and has_true_reason(board, step) }
  claim if method == :diamonds and result is some(step) { step.reason is :diamond(_) }
  claim if result is none {
    every diamond in all_diamonds(board.sides) { verdict(board, diamond) is not :needs(_) }
  }

  if diamond_step(board) is some(step) { return step }
  if method == :diamonds { return none }
  open = threads(board)
  if polygon_step(board, open) is some(step) { return step }
  if method == :polygon { none } else { factor_step(board, open) }
}

// Every step writes one more diagonal, which is why a run of them comes to an end.
spec fn unwritten(board: Board) -> Int {
  claim result >= 0

  proof pigeonhole(board.numbers.keys(), chord => chord, diagonals(board.sides))

  diagonals(board.sides).size - board.numbers.size
}

// Whether all the frills that fit a board have the same numbers as this one.
pub spec fn is_only_answer(board: Board, answer: Frill) -> Bool {
  board.fits(answer) and every other: Frill {
    every chord: Chord {
      if board.fits(other) and chord.is_diagonal(board.sides) {
        other.number(chord) == answer.number(chord)
      }
    }
  }
}

pub fn can_solve(start: Board, method: Method) -> Bool {
  require start.strikes.is_empty() and start.trial is none
  claim every frill: Frill {
    if result and start.fits(frill) { is_only_answer(start, frill) }
  }

  claim never panics
  claim terminates

  var board = copy start
  while next_step(board, method) is some(step) {
    decreases unwritten(board)
    invariant board.sides == start.sides and board.strikes.is_empty() and board.trial is none
    invariant every frill: Frill {
      if start.fits(frill) { board.fits(frill) }
    }

    board.write(step.chord, step.number) catch _ { return false }
  }

  prove every frill: Frill {
    if is_solved(board) and start.fits(frill) { shows(board, frill) }
  } by {
    solved_board_shows_its_frill(board, frill)
  }

  is_solved(board)
}

fn diamond_step(board: Board) -> Step? {
  claim if result is some(step) { is_forced(board, step) and has_true_reason(board, step) }

  // It doesn't rely on the strikes.
  claim every frill: Frill {
    if board.fits(frill) and result is some(step) { step.number == frill.number(step.chord) }
  }

  for diamond in all_diamonds(board.sides) {
    :needs(number) = verdict(board, diamond) else continue
    chord = try diamond.chords().first_where(it => known(board, it) is none)
    prove every frill: Frill {
      if board.fits(frill) { number == frill.number(chord) }
    } by {
      verdict_is_right(board, frill, diamond)
    }

    return Step { chord, number, reason: :diamond(diamond) }
  }

  none
}

fn polygon_step(board: Board, open: [Chord]) -> Step? {
  proved require open == threads(board)
  claim if result is some(step) { is_forced(board, step) and has_true_reason(board, step) }

  for corner in 0..board.sides {
    count = count_at(board, corner) else continue
    left = open.filter(chord => chord.touches(corner))
    if left.first() is some(chord) and left.size == count - pieces_at(board, corner) {
      prove every frill: Frill {
        if board.allows(frill) { frill.number(chord) == 1 }
      } by {
        needed_thread_is_cut(board, frill, corner, chord)
      }

      return Step { chord, number: 1, reason: :corner(corner) }
    }
  }

  chord = try open.first_where(it => not open.any(other => other.crosses(it)))
  prove every frill: Frill {
    if board.allows(frill) { frill.number(chord) == 1 }
  } by {
    uncrossed_thread_is_cut(board, frill, chord)
  }

  Step { chord, number: 1, reason: :uncrossed }
}

// The pairs that have the fewest factors are tried first, since they're the least work.
fn factor_step(board: Board, open: [Chord]) -> Step? {
  proved require open == threads(board) and board.trial is none
  claim if result is some(step) { is_forced(board, step) and has_true_reason(board, step) }

  candidates = pairs(board).map(pair => (pair, factors(board, pair, open)))
  for (pair, choices) in candidates.sorted_by(((_, choices)) => choices.size) {
    if choices.size > most_pairs_to_try { break }
    prove is_pair(board, pair) and choices == factors(board, pair, open)
    if choices.filter(choice => survives(board, pair, choice)) is [(number, _)] {
      prove every frill: Frill {
        if board.allows(frill) { number == frill.number(pair.first) }
      } by {
        right_factors_are_tried(board, frill, pair)
        prove survives(board, pair, (frill.number(pair.first), frill.number(pair.second)))
      }

      return Step { chord: pair.first, number, reason: :factors(pair) }
    }
  }

  none
}

proof fn right_factors_are_tried(board: Board, frill: Frill, pair: Pair) {
  require board.allows(frill) and is_pair(board, pair)

  spec (first, second) = (frill.number(pair.first), frill.number(pair.second))
  claim first <= 99 and second <= 99 and factors(board, pair, threads(board)).has((first, second))

  // Only factors up to 99 are tried, and neither of the right ones is larger.
  numbers_are_small(frill, pair.first)
  numbers_are_small(frill, pair.second)
  if first == 1 { right_cut_keeps_its_thread(board, frill, pair.first) }
  if second == 1 { right_cut_keeps_its_thread(board, frill, pair.second) }
}

// Whether a pair is two blanks, whose numbers have its product in every frill that fits the board.
spec fn is_pair(board: Board, pair: Pair) -> Bool {
  (facing, diamond) = ((pair.first, pair.second), pair.diamond)
  is_listed(board.sides, diamond)
    and (facing == (diamond.left, diamond.right) or facing == (diamond.top, diamond.bottom))
    and is_blank(board, pair.first)
    and is_blank(board, pair.second)
    and every frill: Frill {
      if board.fits(frill) {
        frill.number(pair.first) * frill.number(pair.second) == pair.product
      }
    }
}

fn pairs(board: Board) -> List<Pair> {
  claim every pair in result { is_pair(board, pair) }

  var found = List<Pair>()
  for diamond in all_diamonds(board.sides) {
    invariant every pair in found { is_pair(board, pair) }

    prove every frill: Frill {
      if board.fits(frill) {
        frill.number(diamond.left) * frill.number(diamond.right)
          == frill.number(diamond.top) * frill.number(diamond.bottom) + 1
      }
    } by {
      listed_diamond_holds(frill, diamond)
    }

    match Sum.of(board, diamond) {
      Sum { left: none, right: none, top: some(top), bottom: some(bottom) } => {
        found.push(Pair {
          diamond,
          first: diamond.left,
          second: diamond.right,
          product: top * bottom + 1,
        })
      }
      Sum { left: some(left), right: some(right), top: none, bottom: none } => {
        found.push(Pair {
          diamond,
          first: diamond.top,
          second: diamond.bottom,
          product: left * right - 1,
        })
      }
      else => {}
    }
  }

  found
}

spec fn could_fill(board: Board, pair: Pair, open: [Chord], numbers: (Entry, Entry)) -> Bool {
  (first, second) = numbers
  first * second == pair.product
    and (first != 1 or open.has(pair.first))
    and (second != 1 or open.has(pair.second))
    and not board.is_struck(pair.first, first)
    and not board.is_struck(pair.second, second)
}

// The numbers that are left to try in a pair's first blank, in rising order.
pub fn numbers_to_try(board: Board, pair: Pair) -> List<Entry> {
  claim every first: Entry {
    result.has(first)
      == any second: Entry { could_fill(board, pair, threads(board), (first, second)) }
  }

  claim every i in 1..result.size { result[i - 1] < result[i] }

  // While the board has no mistake, the right number is among them.
  claim every frill: Frill {
    if board.allows(frill) and is_pair(board, pair) {
      any it in result { it == frill.number(pair.first) }
    }
  } by {
    right_factors_are_tried(board, frill, pair)
  }

  factors(board, pair, threads(board)).map(choice => choice.0)
}

// The ways to fill a pair's two blanks with numbers that aren't struck. A 1 is a cut, so it can
// only go on an open thread.
fn factors(board: Board, pair: Pair, open: [Chord]) -> List<(Entry, Entry)> {
  claim every it: (Entry, Entry) { result.has(it) == could_fill(board, pair, open, it) }
  claim every i in 1..result.size { result[i - 1].0 < result[i].0 }

  var found = List<(Entry, Entry)>()
  for first in 1..min(pair.product, 99) + 1 {
    invariant every it: (Entry, Entry) {
      found.has(it) == (could_fill(board, pair, open, it) and it.0 < first)
    }

    if pair.product % first != 0 { continue }
    second = Entry.of(pair.product / first) else continue
    if board.is_struck(pair.first, first) or board.is_struck(pair.second, second) { continue }
    if (first > 1 or open.has(pair.first)) and (second > 1 or open.has(pair.second)) {
      found.push((first, second))
    }
  }

  found
}

spec fn is_right(board: Board, frill: Frill, pair: Pair, choice: (Entry, Entry)) -> Bool {
  board.fits(frill)
    and board.trial is none
    and is_blank(board, pair.first)
    and is_blank(board, pair.second)
    and choice.0 == frill.number(pair.first)
    and choice.1 == frill.number(pair.second)
}

// Writes in the two numbers and follows the diamonds, to see whether anything goes wrong.
fn survives(start: Board, pair: Pair, choice: (Entry, Entry)) -> Bool {
  // The right numbers never come to a dead end.
  claim every frill: Frill {
    if is_right(start, frill, pair, choice) { result }
  }

  var board = copy start
  {
    board.write(pair.first, choice.0)
    board.write(pair.second, choice.1)
    while diamond_step(board) is some(step) {
      decreases unwritten(board)
      invariant every frill: Frill {
        if is_right(start, frill, pair, choice) { board.fits(frill) }
      }

      board.write(step.chord, step.number)
    }
  } catch _ {
    return false
  }

  prove every frill: Frill {
    every diamond in all_diamonds(board.sides) {
      if board.fits(frill) { not verdict(board, diamond).is_wrong() }
    }
  } by {
    verdict_is_right(board, frill, diamond)
  }

  not all_diamonds(board.sides).any(diamond => verdict(board, diamond).is_wrong())
}
