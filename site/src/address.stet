// The address names the puzzle, so it can be shared, and Back returns to the one before.
import router
import widgets/toasts
import ./game
import ./puzzle { PuzzleId }

pub fn link_to(id: PuzzleId) -> Href { "?slug={id.code()}" }

live code = router.query("slug")

task follow_address {
  restart on @code

  if PuzzleId.parse(@code else "") is some(id) {
    game.open(id)
  } else {
    if @code is not none {
      toasts.show("That link doesn’t name a slug, so here’s another.")
    }

    router.replace(link_to(game.puzzle.id))
  }
}
