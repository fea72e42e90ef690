// The line of advice, and the button that acts on it.
import ./address { link_to }
import ./advice { Advice, praise, prompt, trouble }
import ./game

type Offer = cut_through | follow_hint(label: Text) | ripple | next_slug

live saying = what_to_say()

fn what_to_say() -> (Advice, Offer?) {
  if game.is_solved {
    return (praise(game.species.title, game.picked), Offer.next_slug)
  }

  if game.notice is some(notice) {
    return (
      notice.advice(game.board, game.awaits_digit),
      game.offered_cut.map(_ => Offer.cut_through),
    )
  }

  if game.shown_hint is some(hint) {
    offer = hint.offer(game.board).map(label => Offer.follow_hint(label))
    return (Advice { text: hint.explain(game.board) }, offer)
  }

  if trouble(game.board) is some(advice) { return (advice, none) }
  if game.can_ripple {
    text = "You’ve uncovered the polygon! Finish the frill by hand, or let the triangles do it."
    return (Advice { text }, Offer.ripple)
  }

  (prompt(game.board, game.selected_chord, game.picked), none)
}

pub const panel_id: HtmlName = "advice-panel"
const saying_id: HtmlName = "saying"

// This has to be the same as Upright's query in layouts.css.
const upright_layout = "(width < 35.5rem)"

// The page itself scrolls only on an upright phone, where the keypad doesn't go with it, and never
// between a cut's two taps.
pub fn bring_into_view() {
  Window.scroll(panel_id, 0, 0)
  if Window.matches_media(upright_layout) and game.picked is none {
    Window.scroll_into_view(saying_id)
  }
}

pub view Status() {
  (advice, offer) = @saying

  <div id={saying_id} class="saying" tabindex="-1">
    <p class="advice" role="status" class.warning={advice.is_warning}>{advice.text}</p>
    match offer {
      some(:cut_through) => <button class="primary through" on.click={game.cut_through()}>
        "Cut through"
      </button>
      some(:follow_hint(label)) => <button class="primary" on.click={game.follow_hint()}>
        {label}
      </button>
      some(:ripple) => <button class="primary" on.click={game.ripple()}>"Let it ripple"</button>
      some(:next_slug) => {
        <a class="button primary" href={link_to(game.logbook.puzzle_after(game.species))}>
          "Next slug"
        </a>
      }
      none => {}
    }
  </div>
}
