// What the page says about the state of play.
import ./board { Board, Refusal }
import ./diamonds { all_diamonds, verdict }
import ./polygon { Chord }

// An answer to the player's last move.
pub type Notice = refused(chord: Chord, why: Refusal) | nothing_selected | zero

pub data Advice { text: Text, is_warning: Bool = false }

fn warning(text: Str) -> Advice { Advice { text, is_warning: true } }

pub fn Notice.advice(self) -> Advice {
  warning(match self {
    :refused(chord, :fixed) => "{chord.name()} is a given, so it stays as it is."
    :refused(chord, :crossing(cut)) =>
      "A 1 in {chord.name()} is a cut, and it would cross the cut {cut.name()}."
    :nothing_selected => "Choose a bead on the frill first."
    :zero => "Every number in a frill is at least 1."
  })
}

// What's plainly wrong with a board, if anything is.
pub fn trouble(board: Board) -> Advice? {
  wrong = all_diamonds(board.sides).count(diamond => verdict(board, diamond).is_wrong())
  if wrong == 0 { return none }
  warning("The rule can’t hold in the diamonds marked ≠. Check the numbers round them.")
}
