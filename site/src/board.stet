// The numbers of a puzzle in progress. The frill and the polygon both draw this one board, on which
// a cut is a diagonal whose number is 1, so the two pictures can't disagree.
import ./frill { Frill, cuts_never_cross }
import ./polygon { Chord, Sides, diagonals }
import ./triangulation { numbers_are_small }

// No frill of ten columns goes past 34, so two digits are enough.
pub type Entry = Int where 1 <= it <= 99

pub type Refusal = fixed | crossing(cut: Chord)

pub type Board {
  pub readonly sides: Sides,
  pub readonly numbers: Map<Chord, Entry>,
  givens: List<Chord>,
}
  claim every chord, _ in @numbers { chord.is_diagonal(@sides) }
  // Every given is on show.
  claim every chord in @givens { @numbers.has(chord) }
  // No two cuts ever cross.
  claim every a, first in @numbers {
    every b, second in @numbers { not (first == 1 and second == 1 and a.crosses(b)) }
  }
  // A given is never changed or erased.
  claim every method {
    @sides == old @sides
      and @givens == old @givens
      and every chord in @givens { @numbers.get(chord) == (old @numbers).get(chord) }
  }

// A board that shows just these of the frill's numbers.
pub fn Board.new(frill: Frill, givens: [Chord]) -> Board {
  require every chord in givens { chord.is_diagonal(frill.sides) }
  claim result.sides == frill.sides
  claim every chord, number in result.numbers { number == frill.number(chord) }
  claim every chord: Chord { result.numbers.has(chord) == givens.has(chord) }
  claim every chord: Chord { result.is_given(chord) == givens.has(chord) }
  claim every chord in givens { result.is_fixed(chord) }
  claim never panics

  var numbers = Map<Chord, Entry>()
  for chord in givens {
    invariant every key, number in numbers {
      key.is_diagonal(frill.sides) and number == frill.number(key)
    }

    proof numbers_are_small(frill, chord)
    numbers[chord] = frill.number(chord)
  }

  prove every a, first in numbers {
    every b, second in numbers { not (first == 1 and second == 1 and a.crosses(b)) }
  } by {
    cuts_never_cross(frill, a, b)
  }

  Board { sides: frill.sides, numbers, givens }
}

// Whether every number on the board is this frill's, so that the frill could be its answer.
pub spec fn Board.fits(self, frill: Frill) -> Bool {
  @sides == frill.sides and every chord, number in @numbers { number == frill.number(chord) }
}

// Whether this board could have come from `start`: it has the same givens, with the same numbers.
pub fn Board.continues(self, start: Board) -> Bool {
  @sides == start.sides
    and @givens == start.givens
    and @givens.all(chord => @numbers.get(chord) == start.numbers.get(chord))
}

// The number that's written on a chord, which on a side is always 1.
pub fn Board.number(self, chord: Chord) -> Entry? {
  if chord.is_side(@sides) { 1 } else { @numbers.get(chord) }
}

pub fn Board.is_given(self, chord: Chord) -> Bool { @givens.has(chord) }

pub fn Board.is_fixed(self, chord: Chord) -> Bool {
  not chord.is_diagonal(@sides) or @is_given(chord)
}

pub fn Board.is_cut(self, chord: Chord) -> Bool { @numbers.get(chord) == 1 }

pub fn Board.cuts(self) -> List<Chord> { diagonals(@sides).filter(chord => @is_cut(chord)) }

pub fn Board.cut_across(self, chord: Chord) -> Chord? {
  claim if result is some(cut) { @is_cut(cut) and cut.crosses(chord) }
  claim if result is none {
    every cut, number in @numbers { number != 1 or not cut.crosses(chord) }
  }

  for cut, number in @numbers {
    if number == 1 and cut.crosses(chord) { return cut }
  }

  none
}

pub fn Board.write(edit self, chord: Chord, number: Entry) fails Refusal {
  spec would_cross = number == 1 and any cut, it in old @numbers { it == 1 and cut.crosses(chord) }
  claim fails == (old @is_fixed(chord) or would_cross)
  claim if fails { identical(self, old self) } else { @numbers.get(chord) == number }
  claim every other: Chord {
    other == chord or @numbers.get(other) == (old @numbers).get(other)
  }

  // While the board has no mistake, a right number is never refused.
  claim every frill: Frill {
    if old @fits(frill) and not old @is_fixed(chord) and number == frill.number(chord) {
      succeeds and @fits(frill)
    }
  } by {
    prove every cut, it in old @numbers {
      not (it == 1 and number == 1 and cut.crosses(chord))
    } by {
      cuts_never_cross(frill, cut, chord)
    }
  }

  if @is_fixed(chord) { fail Refusal.fixed }
  if number == 1 and @cut_across(chord) is some(cut) { fail Refusal.crossing(cut) }
  @numbers[chord] = number
}

pub fn Board.erase(edit self, chord: Chord) fails Refusal {
  claim fails == old @is_fixed(chord)
  claim if fails { identical(self, old self) } else { not @numbers.has(chord) }
  claim every other: Chord {
    other == chord or @numbers.get(other) == (old @numbers).get(other)
  }

  if @is_fixed(chord) { fail Refusal.fixed }
  _ = @numbers.swap_remove(chord)
}
