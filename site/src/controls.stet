// The keypad and the buttons beside it.
import icons { Icon }
import ./game

pub view Keypad() {
  <div class="keypad" class.short={game.board.trial is not none} role="group" aria-label="Keypad">
    for digit in [1, 2, 3, 4, 5, 6, 7, 8, 9, 0] {
      <button disabled={game.is_solved} on.click={game.type_digit(digit)}>"{digit}"</button>
    }
    <button class="erase" aria-label="Erase" disabled={game.is_solved} on.click={game.erase()}>
      <Icon name={icons.delete}/>
    </button>
  </div>
}

pub view Tools() {
  <div class="tools">
    <button
      class="ghost icon"
      aria-label="Undo"
      data-tip="Undo"
      disabled={not game.can_undo}
      on.click={game.undo()}
    >
      <Icon name={icons.undo_2}/>
    </button>
    <button
      class="ghost icon"
      aria-label="Redo"
      data-tip="Redo"
      disabled={not game.can_redo}
      on.click={game.redo()}
    >
      <Icon name={icons.redo_2}/>
    </button>
    <button
      class="ghost icon"
      aria-label="Start over"
      data-tip="Start over"
      disabled={game.is_untouched}
      on.click={game.start_over()}
    >
      <Icon name={icons.rotate_ccw}/>
    </button>
    <TrialButtons/>
    <button class="hint" disabled={game.is_solved} on.click={game.show_hint()}>
      <Icon name={icons.lightbulb}/>"Hint"
    </button>
  </div>
}

// The group takes the focus from a button that goes away.
view TrialButtons() {
  <div
    class="trial"
    class.open={game.board.trial is not none}
    role="group"
    aria-label="Trial"
    tabindex="-1"
  >
    if game.board.trial is none {
      <button disabled={game.is_solved} on.click={game.open_trial()}>"Try"</button>
    } else {
      <button on.click={game.end_trial(:keep)}>"Keep"</button>
      <button on.click={game.end_trial(:drop)}>"Drop"</button>
      <button disabled={game.board.guess() is none} on.click={game.end_trial(:rule_out)}>
        "Rule out"
      </button>
    }
  </div>
}
