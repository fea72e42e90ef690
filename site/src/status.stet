// The line of advice, and the button that acts on it.
import ./advice { Advice, trouble }
import ./game

live advice = current_advice()

fn current_advice() -> Advice {
  if game.notice is some(notice) { return notice.advice() }
  if game.hint is some(hint) { return Advice { text: hint.explain(game.board) } }
  trouble(game.board) else Advice { text: "Choose an empty bead, and type its number." }
}

pub view Status() {
  <div class="saying" tabindex="-1">
    <p class="advice" role="status" class.warning={@advice.is_warning}>{@advice.text}</p>
    if game.notice is none and game.hint is some(hint) {
      <button class="primary" on.click={game.follow_hint()}>
        if hint is :mistake(_) { "Take it out" } else { "Fill it in" }
      </button>
    }
  </div>
}
