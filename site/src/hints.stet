// A hint points out a mistake if there is one, and otherwise explains the next step.
import ./band { Diamond, Place }
import ./board { Board, Entry, Strike }
import ./deduce { Step, has_true_reason, is_forced, next_step, numbers_to_try }
import ./polygon { Chord, Sides, letter }
import ./puzzle { Puzzle }
import ./slices { count_at, known }

pub type Hint = mistake(Chord) | wrong_strike(Strike) | step(Step)

pub fn hint_for(puzzle: Puzzle, board: Board) -> Hint? {
  spec is_its_board = board.continues(puzzle.start)
  claim if is_its_board {
    (result is some(:mistake(_))) == not board.fits(puzzle.answer)
  }

  // A mistake is one of the player's own numbers, and it really is wrong.
  claim if is_its_board and result is some(:mistake(chord)) {
    not board.is_fixed(chord)
      and board.numbers.get(chord) is some(number)
      and number != puzzle.answer.number(chord)
  }

  // Once the numbers are right, so is a strike that's on show, and is of the answer's number.
  claim if is_its_board {
    (result is some(:mistake(_) | :wrong_strike(_))) == not board.allows(puzzle.answer)
  }

  claim if is_its_board and result is some(:wrong_strike(strike)) {
    board.is_struck(strike.chord, strike.number)
      and strike.number == puzzle.answer.number(strike.chord)
  }

  claim if is_its_board and result is some(:step(step)) {
    is_forced(board, step)
      and has_true_reason(board, step)
      and step.number == puzzle.answer.number(step.chord)
  }

  for chord, number in board.numbers {
    if number != puzzle.answer.number(chord) { return :mistake(chord) }
  }

  for strike in board.strikes {
    if strike.number == puzzle.answer.number(strike.chord) and known(board, strike.chord) is none {
      return :wrong_strike(strike)
    }
  }

  :step(try next_step(board, :trial))
}

pub fn Hint.chord(self) -> Chord {
  match self {
    :mistake(chord) => chord
    :wrong_strike(strike) => strike.chord
    :step(step) => step.chord
  }
}

// What following the hint leaves on its chord.
pub fn Hint.number(self) -> Entry? {
  if self is :step(step) { step.number } else { none }
}

pub fn Hint.diamond(self) -> Diamond? {
  :step(step) = self else return none
  match step.reason {
    :diamond(diamond) => diamond
    :trial(pair) => pair.diamond
    else => none
  }
}

// The left place of the hint's diamond, where the band shows all four of its numbers.
pub fn Hint.tile(self) -> Place? { @diamond().map(diamond => Place.of_chord(diamond.left)) }

// Of the chord's two places, this is the one that's on the hint's diamond.
pub fn Hint.place(self, sides: Sides) -> Place {
  tile = @tile() else return Place.of_chord(@chord())
  tile.around().first_where(it => it.chord(sides) == @chord()) else panic("not on its diamond")
}

// The words on the button that follows the hint.
pub fn Hint.offer(self) -> Text? {
  match self {
    :mistake(_) => "Take it out"
    :wrong_strike(_) => "Lift it"
    :step(_) => "Fill it in"
  }
}

// Where there's a sum to do, the words leave it to the player.
pub fn Hint.explain(self, board: Board) -> Text {
  name = @chord().name()
  match self {
    :mistake(chord) if board.is_cut(chord) => "The cut {name} is a mistake."
    :mistake(_) => "The number in {name} is a mistake."
    :wrong_strike(strike) => "Striking {strike.number} from {name} is a mistake."
    :step(step) => explain_step(board, step)
  }
}

fn explain_step(board: Board, step: Step) -> Text {
  name = step.chord.name()
  match step.reason {
    :diamond(diamond) => {
      [left, right, top, bottom] =
        diamond.chords().map(it => term(board, it)) else panic("four sides")
      "In the outlined diamond, {left} × {right} = {top} × {bottom} + 1. So what is {name}?"
    }
    :corner(corner) => {
      count = count_at(board, corner) else panic("a corner's step comes from its count")
      "{count} triangles meet at {letter(corner)}, and it has only just enough threads left. So cut {name}."
    }
    :uncrossed =>
      "No thread crosses {name}, so there’s no way to finish the triangles without cutting it."
    :trial(pair) => {
      product = "In the outlined diamond, {name} × {pair.second.name()} = {pair.product}."
      numbers = numbers_to_try(board, pair)
      if numbers is [only] {
        return "{product} The only number left to try in {name} is {only}."
      }

      // With commas between them, these could be read as one number.
      choices = numbers.map(number => "{number}").join(" or ")
      "{product} Try {choices} in {name}. All but one lead to a dead end."
    }
  }
}

fn term(board: Board, chord: Chord) -> Text {
  if known(board, chord) is some(number) { "{number}" } else { chord.name() }
}
