// A corner of the polygon, which shows its number from the frill's first inner row.
import ./game
import ./layout { corner_point }
import ./polygon { Corner, letter }
import ./slices { count_at, pieces_at, tally }

// `on.grab` sends the id of the pointer that went down on it.
pub view Knob(corner: Corner, on.grab: Int, on.press) {
  count = count_at(game.board, corner)
  label = corner_point(game.sides, corner, radius: 185.0)

  <text class="letter" x={label.x} y={label.y} aria-hidden="true">{letter(corner)}</text>
  <g
    class="knob"
    role="button"
    tabindex="0"
    aria-label="Corner {letter(corner)}, {describe(corner)}"
    aria-pressed={game.picked == corner}
    data-tally={tally(game.board, corner).name}
    class.linked={game.selected_chord?.skipped_corner(game.sides) == corner}
    transform="translate({corner_point(game.sides, corner).text()})"
    on.pointerdown={if event.button == 0 { on.grab(event.id) }}
    on.pointermove={}
    on.click={on.press()}
    on.keydown.enter={game.pick(corner)}
    on.keydown.space.prevent={game.pick(corner)}
  >
    <circle class="reach" r="36"/>
    <circle class="halo" r="25"/>
    <circle class="bead" r="19"/>
    <text>
      if count is some(it) { "{it}" }
    </text>
  </g>
}

fn describe(corner: Corner) -> Text {
  pieces = pieces_at(game.board, corner).with_noun("piece", "pieces")
  count = count_at(game.board, corner) else return "has {pieces}"
  "has {pieces} and needs {count.with_noun("triangle", "triangles")}"
}
