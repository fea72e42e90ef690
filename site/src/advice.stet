// What the page says about the state of play.
import ./board { Board, Entry, Refusal }
import ./diamonds { all_diamonds, blanks, verdict }
import ./polygon { Chord, Corner, letter }
import ./slices { count_at, is_sliced, tally }

// Why the player's last move did nothing.
pub type Notice =
  | refused(chord: Chord, why: Refusal)
  | not_a_cut(chord: Chord, given: Entry)
  | counted(corner: Corner)
  | nothing_selected
  | no_blank_selected
  | second_trial
  | no_guess(bead: Chord)
  | zero

pub data Advice { text: Text, is_warning: Bool = false }

fn warning(text: Str) -> Advice { Advice { text, is_warning: true } }

pub fn Notice.advice(self, board: Board, awaits_digit: Bool) -> Advice {
  // The 1 that was refused may have been the start of a 12.
  go_on = if awaits_digit { " For 10 or more, just type the second digit." } else { "" }

  warning(match self {
    :refused(chord, :fixed) => explain_given(chord)
    :refused(chord, :locked) => explain_locked(chord)
    :refused(chord, :crossing(cuts)) => "A 1 in {chord.name()} is a cut, and it would cross {name_cuts(cuts)}.{why_unmendable(board, cuts)}{go_on}"
    :not_a_cut(chord, given) =>
      "{chord.name()} is given as {given}, and only a diagonal whose number is 1 can be cut."
    :counted(corner) =>
      "That’s the count of the triangles at {letter(corner)}. To change it, mend a cut there."
    :nothing_selected => "Choose a bead on the frill first."
    :no_blank_selected => "Choose a blank bead to try a number in."
    :second_trial => "There’s one trial at a time. Keep this one, drop it or rule it out."
    :no_guess(bead) => "There’s nothing to rule out until {bead.name()} has a guess."
    :zero => "Every number in a frill is at least 1."
  })
}

fn explain_given(chord: Chord) -> Text { "{chord.name()} is a given, so it stays as it is." }

fn explain_locked(chord: Chord) -> Text {
  "{chord.name()} is in ink, and ink can’t change during a trial."
}

// Why Cut through isn't offered, if it isn't. A given comes first, since it outlasts a trial.
fn why_unmendable(board: Board, cuts: [Chord]) -> Text {
  if cuts.first_where(it => board.is_given(it)) is some(cut) { return " {explain_given(cut)}" }
  if cuts.first_where(it => board.is_locked(it)) is some(cut) {
    " {explain_locked(cut)}"
  } else {
    ""
  }
}

// As in "the cuts AC, AD and AE".
fn name_cuts(cuts: [Chord]) -> Text {
  var names = cuts.map(cut => cut.name())
  last = names.pop() else panic("a crossing has a cut")
  if names.is_empty() { "the cut {last}" } else { "the cuts {names.join(", ")} and {last}" }
}

// What's plainly wrong with a board, if anything is.
pub fn trouble(board: Board) -> Advice? {
  for corner in 0..board.sides {
    if tally(board, corner) is :wrong and count_at(board, corner) is some(count) {
      meet = count.with_noun("triangle meets", "triangles meet")
      return warning(
        "The frill says that {meet} at {letter(corner)}, and the cuts there don’t agree."
      )
    }
  }

  if not all_diamonds(board.sides).any(diamond => verdict(board, diamond).is_wrong()) {
    return none
  }

  warning("The rule can’t hold in the diamonds marked ≠. Check the numbers round them.")
}

// What to do next, when nothing is plainly wrong and the polygon isn't yet right.
pub fn prompt(board: Board, selected: Chord?, picked: Corner?) -> Advice {
  if picked is some(corner) {
    return Advice { text: "Choose another corner, to make or mend a cut from {letter(corner)}." }
  }

  if is_sliced(board) {
    return warning(
      "The polygon is all triangles, but no frill that’s sliced this way has these givens."
    )
  }

  if board.trial is some(trial) and board.guess() is none {
    return Advice { text: ask_for_guess(trial.bead) }
  }

  trying = if board.trial is some(trial) and board.guess() is some(guess) {
    "You’re trying {trial.bead.name()} = {guess} in pencil. "
  } else {
    ""
  }

  left = "You have {blanks(board).size.with_noun("number", "numbers")} to go."
  chord = selected else return Advice {
    text: "{trying}Choose an empty bead and type its number, or join two corners to cut the polygon. {left}",
  }

  counts = chord.skipped_corner(board.sides)
    .map(corner => " It also counts the triangles at {letter(corner)}.")
  Advice {
    text: "{trying}This bead is the diagonal {chord.name()}, which is cut if it’s 1.{counts else ""} {left}",
  }
}

pub fn ask_for_guess(bead: Chord) -> Text {
  "The trial is on {bead.name()}. Pencil in a guess there. Ink can’t change until the trial ends."
}

pub fn praise(name: Str, picked: Corner?) -> Advice {
  corner = picked else return Advice {
    text: "Every diamond holds, and the {name} is in full color! Choose a corner to see where its numbers come from.",
  }

  Advice {
    text: "Put 0 at {letter(corner)}, and 1 at each corner that’s joined to it. In every other triangle, "
      + "the far corner is the sum of the near two. Those are the ringed beads’ numbers.",
  }
}
