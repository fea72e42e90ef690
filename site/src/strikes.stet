// The numbers that are struck from the chosen bead.
import ./board { Strike }
import ./game

pub view Strikes() {
  chord = game.selected_chord else return
  numbers = game.board.struck_from(chord)

  if numbers.is_empty() { return }

  <div class="strikes" role="group" aria-label="Struck from {chord.name()}" tabindex="-1">
    <span aria-hidden="true">"Struck"</span>
    for number in numbers {
      <button
        aria-label="Lift the strike on {number}"
        disabled={game.board.trial is not none}
        on.click={game.lift(Strike { chord, number })}
      >
        "{number}"
      </button>
    }
  </div>
}
