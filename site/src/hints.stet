// A hint points out a mistake if there is one, and otherwise explains the next step. In a trial it
// only follows the diamonds, so that it doesn't give away whether the guess is right.
import ./advice { ask_for_guess }
import ./band { Diamond, Place }
import ./board { Board, Entry, Strike }
import ./dead_ends { DeadEnd, dead_end }
import ./deduce { Step, has_true_reason, is_forced, next_step, numbers_to_try }
import ./diamonds { all_diamonds, verdict }
import ./polygon { Chord, Sides, letter }
import ./puzzle { Puzzle }
import ./slices { count_at, known }

pub type Hint =
  | mistake(Chord)
  | wrong_strike(Strike)
  | step(Step)
  | no_guess(bead: Chord)
  | dead_end(DeadEnd)
  | no_further(bead: Chord)

pub fn hint_for(puzzle: Puzzle, board: Board) -> Hint? {
  // In a trial, the answer has no say.
  claim if board.trial is some(trial) { result == trial_hint(board, trial.bead) }

  spec is_judged = board.continues(puzzle.start) and board.trial is none
  claim if is_judged {
    (result is some(:mistake(_))) == not board.fits(puzzle.answer)
  }

  // A mistake is one of the player's own numbers, and it really is wrong.
  claim if is_judged and result is some(:mistake(chord)) {
    not board.is_fixed(chord)
      and board.numbers.get(chord) is some(number)
      and number != puzzle.answer.number(chord)
  }

  // Striking the answer's number from a blank bead is a mistake too.
  claim if is_judged {
    (result is some(:mistake(_) | :wrong_strike(_))) == not board.allows(puzzle.answer)
  }

  claim if is_judged and result is some(:wrong_strike(strike)) {
    board.is_struck(strike.chord, strike.number)
      and strike.number == puzzle.answer.number(strike.chord)
  }

  claim if is_judged and result is some(:step(step)) {
    is_forced(board, step)
      and has_true_reason(board, step)
      and step.number == puzzle.answer.number(step.chord)
  }

  if board.trial is some(trial) { return trial_hint(board, trial.bead) }
  for chord, number in board.numbers {
    if number != puzzle.answer.number(chord) { return :mistake(chord) }
  }

  for strike in board.strikes {
    if strike.number == puzzle.answer.number(strike.chord) and known(board, strike.chord) is none {
      return :wrong_strike(strike)
    }
  }

  :step(try next_step(board, :factors))
}

fn trial_hint(board: Board, bead: Chord) -> Hint {
  claim result is not :mistake(_) | :wrong_strike(_)
  claim (result is :no_guess(_)) == (board.guess() is none)
  claim (result is :dead_end(_)) == (board.guess() is not none and dead_end(board) is not none)
  claim if result is :dead_end(end) { dead_end(board) == end }
  claim if result is :step(step) {
    step.reason is :diamond(_) and is_forced(board, step) and has_true_reason(board, step)
  }

  claim if result is :no_further(_) {
    every diamond in all_diamonds(board.sides) { verdict(board, diamond) is :waiting | :holds }
  }

  if board.guess() is none { return :no_guess(bead) }
  if dead_end(board) is some(end) { return :dead_end(end) }
  if next_step(board, :diamonds) is some(step) { :step(step) } else { :no_further(bead) }
}

pub fn Hint.chord(self, sides: Sides) -> Chord {
  match self {
    :mistake(chord) | :no_guess(chord) | :no_further(chord) => chord
    :dead_end(end) => end.chord(sides)
    :wrong_strike(strike) => strike.chord
    :step(step) => step.chord
  }
}

// What following the hint leaves on its chord.
pub fn Hint.number(self) -> Entry? {
  if self is :step(step) { step.number } else { none }
}

pub fn Hint.diamond(self) -> Diamond? {
  if self is :dead_end(end) { return end.diamond() }
  :step(step) = self else return none
  match step.reason {
    :diamond(diamond) => diamond
    :factors(pair) => pair.diamond
    else => none
  }
}

// The left place of the hint's diamond, where the band shows all four of its numbers.
pub fn Hint.tile(self) -> Place? { @diamond().map(diamond => Place.of_chord(diamond.left)) }

// Of the chord's two places, this is the one that's on the hint's diamond.
pub fn Hint.place(self, sides: Sides) -> Place {
  tile = @tile() else return Place.of_chord(@chord(sides))
  tile.around().first_where(it => it.chord(sides) == @chord(sides)) else panic("not on its diamond")
}

// The words on the button that follows the hint, if there's anything to do.
pub fn Hint.offer(self, board: Board) -> Text? {
  match self {
    :mistake(_) => "Take it out"
    :wrong_strike(_) => "Lift it"
    :step(_) => if board.trial is none { "Fill it in" } else { "Pencil it in" }
    :dead_end(_) => "Rule out {try board.guess()}"
    :no_guess(_) | :no_further(_) => none
  }
}

// Where there's a sum to do, the words leave it to the player.
pub fn Hint.explain(self, board: Board) -> Text {
  name = @chord(board.sides).name()
  match self {
    :mistake(chord) if board.is_cut(chord) => "The cut {name} is a mistake."
    :mistake(_) => "The number in {name} is a mistake."
    :wrong_strike(strike) => "Striking {strike.number} from {name} is a mistake."
    :step(step) => explain_step(board, step)
    :no_guess(bead) => ask_for_guess(bead)
    :dead_end(end) => "It’s a dead end. {explain_dead_end(board, end)}"
    :no_further(_) => "The diamonds go no further, since none has just three numbers."
  }
}

fn explain_dead_end(board: Board, end: DeadEnd) -> Text {
  match end {
    :spoiled(_) => "The rule can’t hold in the outlined diamond, which is marked ≠."
    :corner(corner) => "The cuts at corner {letter(corner)} don’t agree with its count."
    :struck(_, blank, number) =>
      "The outlined diamond needs {number} in {blank.name()}, and that’s struck."
    :crossing(_, blank, cut) =>
      "The outlined diamond needs 1 in {blank.name()}, which would cross the cut {cut.name()}."
    :slicing(given, number) => "The polygon is all triangles, but they make {given.name()} = {number}, and it’s given as {term(board, given)}."
  }
}

fn explain_step(board: Board, step: Step) -> Text {
  name = step.chord.name()
  match step.reason {
    :diamond(diamond) => {
      [left, right, top, bottom] =
        diamond.chords().map(it => term(board, it)) else panic("four sides")
      "In the outlined diamond, {left} × {right} = {top} × {bottom} + 1. So what is {name}?"
    }
    :corner(corner) => {
      count = count_at(board, corner) else panic("a corner's step comes from its count")
      "{count} triangles meet at {letter(corner)}, and it has only just enough threads left. So cut {name}."
    }
    :uncrossed =>
      "No thread crosses {name}, so there’s no way to finish the triangles without cutting it."
    :factors(pair) => {
      product = "In the outlined diamond, {name} × {pair.second.name()} = {pair.product}."
      numbers = numbers_to_try(board, pair)
      if numbers is [only] {
        return "{product} The only number left to try in {name} is {only}."
      }

      // With commas between them, these could be read as one number.
      choices = numbers.map(number => "{number}").join(" or ")
      "{product} Try {choices} in {name}. All but one lead to a dead end."
    }
  }
}

fn term(board: Board, chord: Chord) -> Text {
  if known(board, chord) is some(number) { "{number}" } else { chord.name() }
}
