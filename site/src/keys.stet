// The keyboard.
import widgets/shortcuts { Command, Listener }
import ./band { Place }
import ./cursor { Digit, Direction, moved }
import ./game { Ending }
import ./slug { cell_id }

pub type Action =
  | move(Direction)
  | erase
  | deselect
  | cut_through
  | hint
  | open_trial
  | end_trial(Ending)
  | undo
  | redo

pub const commands: List<Command<Action>> = [
  Command { id: :erase, label: "Erase a number", keys: "backspace" },
  Command { id: :deselect, label: "Let go of a bead or a corner", keys: "escape" },
  Command { id: :cut_through, label: "Cut through, after a cut is refused", keys: "x" },
  Command { id: :hint, label: "Show a hint, or follow it", keys: "h" },
  Command { id: :open_trial, label: "Try a number in pencil", keys: "t" },
  Command { id: :end_trial(:keep), label: "Keep the trial", keys: "k" },
  Command { id: :end_trial(:drop), label: "Drop the trial", keys: "d" },
  Command { id: :end_trial(:rule_out), label: "Rule out the trial’s guess", keys: "r" },
  Command { id: :undo, label: "Undo", keys: "mod+z" },
  Command { id: :redo, label: "Redo", keys: "mod+shift+z" },
]

// These are too obvious to list in the help.
const unlisted_commands: List<Command<Action>> = [
  Command { id: :move(:left), label: "Left", keys: "left" },
  Command { id: :move(:right), label: "Right", keys: "right" },
  Command { id: :move(:up), label: "Up", keys: "up" },
  Command { id: :move(:down), label: "Down", keys: "down" },
  Command { id: :erase, label: "Erase a number", keys: "delete" },
  Command { id: :redo, label: "Redo", keys: "mod+y" },
]

var listener = Listener()

pub fn press(event: KeyEvent) {
  if digit_of(event) is some(digit) {
    if not event.repeat { game.type_digit(digit) }
    return
  }

  match @listener.press(event, commands + unlisted_commands) else return {
    :move(direction) => move(direction)
    :erase => game.erase()
    :deselect => game.select(none)
    :cut_through => if not event.repeat { game.cut_through() }
    :hint => if not event.repeat { hint() }
    :open_trial => if not event.repeat { game.open_trial() }
    :end_trial(ending) => if not event.repeat { end_trial(ending) }
    :undo => game.undo()
    :redo => game.redo()
  }
}

fn digit_of(event: KeyEvent) -> Digit? {
  if event.ctrl or event.meta or event.alt { return none }
  Digit.of(try event.key.to_int())
}

fn move(direction: Direction) {
  place = game.selected.map(it => moved(it, direction, game.sides)) else Place.of_corner(0)
  game.select(place)
  focus_selected()
}

fn hint() {
  if game.shown_hint is none { game.show_hint() } else { game.follow_hint() }
  focus_selected()
}

fn end_trial(ending: Ending) {
  if game.board.trial is none { return }
  game.end_trial(ending)
  focus_selected()
}

// A bead that kept the focus would be chosen again when the player came back from another window.
fn focus_selected() {
  if game.selected is some(place) { Window.focus(cell_id(place)) }
}
