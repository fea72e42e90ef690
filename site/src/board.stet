// A puzzle in progress: its numbers, its strikes and any open trial. The frill and the polygon both
// draw this one board, on which a cut is a diagonal whose number is 1, so they can't disagree.
import ./diamonds { blanks }
import ./frill { Frill, cuts_never_cross }
import ./polygon { Chord, Sides, diagonals, diagonals_are_in_order }
import ./slices { known }
import ./triangulation { numbers_are_small }

// No frill of ten corners goes past 34, so two digits are enough.
pub type Entry = Int where 1 <= it <= 99

pub type Refusal = fixed | locked | crossing(cuts: List<Chord>)

// `blanks` are the beads that showed no number when the trial was opened. Whatever they hold now is
// pencil, and all the others are ink.
pub data Trial { bead: Chord, blanks: List<Chord> }

// The player's note that a number doesn't go in a bead.
pub data Strike { chord: Chord, number: Entry }

pub type Board {
  pub readonly sides: Sides,
  pub readonly numbers: Map<Chord, Entry>,
  givens: List<Chord>,
  pub readonly trial: Trial? = none,
  pub readonly strikes: Set<Strike> = Set(),
}
  claim every chord, _ in @numbers { chord.is_diagonal(@sides) }
  // Every given is on show.
  claim every chord in @givens { @numbers.has(chord) }
  // No two cuts ever cross.
  claim every a, first in @numbers {
    every b, second in @numbers { not (first == 1 and second == 1 and a.crosses(b)) }
  }
  // A given is never changed or erased.
  claim every method {
    @sides == old @sides
      and @givens == old @givens
      and every chord in @givens { @numbers.get(chord) == (old @numbers).get(chord) }
  }
  claim if @trial is some(trial) {
    trial.blanks.has(trial.bead)
      and every chord in trial.blanks { chord.is_diagonal(@sides) and not @givens.has(chord) }
  }
  claim every strike in @strikes {
    strike.chord.is_diagonal(@sides) and not @givens.has(strike.chord)
  }
  // Strikes don't change while a trial is open.
  claim every method { @trial is none or @strikes == old @strikes }
  // From a trial's opening to its end, only Keep can change the ink.
  claim every method except [keep_trial] {
    if @trial is not none or (old @trial) is not none {
      every chord: Chord { @ink(chord) == (old self).ink(chord) }
    }
  }

// A board that shows just these of the frill's numbers.
pub fn Board.new(frill: Frill, givens: [Chord]) -> Board {
  require every chord in givens { chord.is_diagonal(frill.sides) }
  claim result.sides == frill.sides
  claim every chord, number in result.numbers { number == frill.number(chord) }
  claim every chord: Chord { result.numbers.has(chord) == givens.has(chord) }
  claim every chord: Chord { result.is_given(chord) == givens.has(chord) }
  claim every chord in givens { result.is_fixed(chord) }
  claim result.trial is none and result.strikes.is_empty()
  claim never panics

  var numbers = Map<Chord, Entry>()
  for chord in givens {
    invariant every key, number in numbers {
      key.is_diagonal(frill.sides) and number == frill.number(key)
    }

    proof numbers_are_small(frill, chord)
    numbers[chord] = frill.number(chord)
  }

  prove every a, first in numbers {
    every b, second in numbers { not (first == 1 and second == 1 and a.crosses(b)) }
  } by {
    cuts_never_cross(frill, a, b)
  }

  Board { sides: frill.sides, numbers, givens }
}

// Whether every number on the board is this frill's, so that the frill could be its answer.
pub spec fn Board.fits(self, frill: Frill) -> Bool {
  @sides == frill.sides and every chord, number in @numbers { number == frill.number(chord) }
}

// Whether the board has no mistake, if this frill is its answer. Its numbers are the frill's, and
// no blank bead has the frill's number struck.
pub spec fn Board.allows(self, frill: Frill) -> Bool {
  @fits(frill) and every strike in @strikes {
    known(self, strike.chord) is not none or strike.number != frill.number(strike.chord)
  }
}

// Whether this board could have come from `start`: it has the same givens, with the same numbers.
pub fn Board.continues(self, start: Board) -> Bool {
  @sides == start.sides
    and @givens == start.givens
    and @givens.all(chord => @numbers.get(chord) == start.numbers.get(chord))
}

// The number that's written on a chord, which on a side is always 1.
pub fn Board.number(self, chord: Chord) -> Entry? {
  if chord.is_side(@sides) { 1 } else { @numbers.get(chord) }
}

pub fn Board.is_given(self, chord: Chord) -> Bool { @givens.has(chord) }

pub fn Board.is_fixed(self, chord: Chord) -> Bool {
  not chord.is_diagonal(@sides) or @is_given(chord)
}

// An open trial locks every bead that showed a number before it, whether written or counted.
pub fn Board.is_locked(self, chord: Chord) -> Bool {
  @trial is some(trial) and not trial.blanks.has(chord)
}

// Whether a bead shows a number that it didn't when the trial was opened. It may be a corner's
// count.
pub fn Board.is_pencil(self, chord: Chord) -> Bool {
  @trial is some(trial) and trial.blanks.has(chord) and known(self, chord) is not none
}

// The number that's written on a diagonal, unless it's in pencil. Outside a trial, it's all ink.
pub spec fn Board.ink(self, chord: Chord) -> Entry? {
  if @trial is some(trial) and trial.blanks.has(chord) { none } else { @numbers.get(chord) }
}

pub fn Board.guess(self) -> Entry? { @numbers.get(try @trial?.bead) }

// Strikes count only while their bead is blank.
pub fn Board.is_struck(self, chord: Chord, number: Entry) -> Bool {
  @strikes.has(Strike { chord, number }) and known(self, chord) is none
}

// The strikes that show on a bead, in rising order.
pub fn Board.struck_from(self, chord: Chord) -> List<Entry> {
  claim every number: Entry { result.has(number) == @is_struck(chord, number) }
  claim every i in 1..result.size { result[i - 1] <= result[i] }

  if known(self, chord) is not none { return [] }
  @strikes.keys().filter(it => it.chord == chord).map(it => it.number).sorted()
}

pub fn Board.is_cut(self, chord: Chord) -> Bool { @numbers.get(chord) == 1 }

pub fn Board.cuts(self) -> List<Chord> { diagonals(@sides).filter(chord => @is_cut(chord)) }

pub fn Board.cut_across(self, chord: Chord) -> Chord? {
  claim if result is some(cut) { @is_cut(cut) and cut.crosses(chord) }
  claim if result is none {
    every cut, number in @numbers { number != 1 or not cut.crosses(chord) }
  }

  for cut, number in @numbers {
    if number == 1 and cut.crosses(chord) { return cut }
  }

  none
}

// All the cuts that a chord crosses, in alphabetical order.
pub fn Board.cuts_across(self, chord: Chord) -> List<Chord> {
  claim every cut: Chord { result.has(cut) == (@is_cut(cut) and cut.crosses(chord)) }
  claim every i in 1..result.size { result[i - 1].comes_before(result[i]) }

  proof diagonals_are_in_order(@sides)
  diagonals(@sides).filter(cut => @is_cut(cut) and cut.crosses(chord))
}

pub fn Board.write(edit self, chord: Chord, number: Entry) fails Refusal {
  spec would_cross = number == 1 and any cut, it in old @numbers { it == 1 and cut.crosses(chord) }
  claim fails == (old @is_fixed(chord) or old @is_locked(chord) or would_cross)
  claim if fails { identical(self, old self) } else { @numbers.get(chord) == number }
  claim if would_cross and not old @is_fixed(chord) and not old @is_locked(chord) {
    fails Refusal.crossing(cuts) and cuts == @cuts_across(chord)
  }

  claim every other: Chord {
    other == chord or @numbers.get(other) == (old @numbers).get(other)
  }

  claim @trial == old @trial and @strikes == old @strikes

  // While the board has no mistake, a right number is never refused.
  spec is_free = not old @is_fixed(chord) and not old @is_locked(chord)
  claim every frill: Frill {
    if old @fits(frill) and is_free and number == frill.number(chord) { succeeds and @fits(frill) }
  } by {
    prove every cut, it in old @numbers {
      not (it == 1 and number == 1 and cut.crosses(chord))
    } by {
      cuts_never_cross(frill, cut, chord)
    }
  }

  if @is_fixed(chord) { fail Refusal.fixed }
  if @is_locked(chord) { fail Refusal.locked }
  if number == 1 and @cut_across(chord) is not none { fail Refusal.crossing(@cuts_across(chord)) }
  @numbers[chord] = number
}

pub fn Board.erase(edit self, chord: Chord) fails Refusal {
  claim fails == (old @is_fixed(chord) or old @is_locked(chord))
  claim @trial == old @trial and @strikes == old @strikes
  claim if fails { identical(self, old self) } else { not @numbers.has(chord) }
  claim every other: Chord {
    other == chord or @numbers.get(other) == (old @numbers).get(other)
  }

  if @is_fixed(chord) { fail Refusal.fixed }
  if @is_locked(chord) { fail Refusal.locked }
  _ = @numbers.swap_remove(chord)
}

// Whether a player could mend each cut that's in the way, and then make this one.
pub fn Board.can_cut_through(self, chord: Chord) -> Bool {
  ([chord] + @cuts_across(chord)).all(it => not @is_fixed(it) and not @is_locked(it))
}

// Mends every cut that a chord crosses, and cuts it. Returns false if that would change a given or
// a locked bead.
pub fn Board.cut_through(edit self, chord: Chord) -> ignorable Bool {
  claim result == (old self).can_cut_through(chord)
  claim result
    == (not old @is_fixed(chord)
      and not old @is_locked(chord)
      and every cut, number in old @numbers {
        if number == 1 and cut.crosses(chord) {
          not (old self).is_given(cut) and not (old self).is_locked(cut)
        }
      })

  claim if result { @is_cut(chord) } else { identical(self, old self) }
  claim every cut, number in old @numbers {
    if result and number == 1 and cut.crosses(chord) { not @numbers.has(cut) }
  }

  // It costs the player nothing that wasn't in the way, and writes nothing else.
  claim every other: Chord {
    other == chord
      or ((old self).is_cut(other) and other.crosses(chord))
      or @numbers.get(other) == (old @numbers).get(other)
  }

  claim @trial == old @trial and @strikes == old @strikes

  if not @can_cut_through(chord) { return false }
  @numbers.retain((cut, number) => number != 1 or not cut.crosses(chord))
  @numbers[chord] = 1
  true
}

// Returns false if the bead isn't blank, or a trial is open already.
pub fn Board.open_trial(edit self, bead: Chord) -> ignorable Bool {
  claim result
    == ((old @trial) is none and bead.is_diagonal(@sides) and known(old self, bead) is none)
  claim if result { @trial?.bead == bead } else { identical(self, old self) }
  claim @numbers == old @numbers

  // Every bead that shows a number is locked, and every other is free for pencil.
  claim every chord in diagonals(@sides) {
    if result { @is_locked(chord) == (known(old self, chord) is not none) }
  }

  trial = Trial { bead, blanks: blanks(self) }
  if @trial is not none or not trial.blanks.has(bead) { return false }
  @trial = trial
  true
}

pub fn Board.keep_trial(edit self) {
  claim identical(self, Board { ..old self, trial: none })

  @trial = none
}

pub fn Board.drop_trial(edit self) {
  claim @trial is none and every chord: Chord { @numbers.get(chord) == (old self).ink(chord) }
  claim @strikes == old @strikes

  trial = @trial.take() else return
  @numbers.retain((chord, _) => not trial.blanks.has(chord))
}

// Drops the trial, and strikes its guess. Returns false if there's no guess.
pub fn Board.rule_out(edit self) -> ignorable Bool {
  claim result == ((old self).guess() is not none)
  claim if result {
    @trial is none and every chord: Chord { @numbers.get(chord) == (old self).ink(chord) }
  } else {
    identical(self, old self)
  }

  claim every it: Strike {
    @strikes.has(it)
      == ((old @strikes).has(it)
        or ((old @trial)?.bead == it.chord and (old self).guess() == it.number))
  }

  chord = @trial?.bead else return false
  number = @guess() else return false
  @drop_trial()
  @strike(Strike { chord, number })
  true
}

// A given takes no strike, and nor does any bead during a trial.
pub fn Board.strike(edit self, strike: Strike) {
  if @trial is none and not @is_fixed(strike.chord) { @strikes.add(strike) }
}

// This does nothing during a trial.
pub fn Board.lift(edit self, strike: Strike) {
  claim @numbers == old @numbers and @trial == old @trial
  claim every it: Strike {
    @strikes.has(it) == ((old @strikes).has(it) and (it != strike or @trial is not none))
  }

  if @trial is none { @strikes.swap_remove(strike) }
}
