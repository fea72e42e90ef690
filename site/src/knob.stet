// A corner of the polygon, which shows its number from the frill's first inner row.
import ./band { Place }
import ./game
import ./geometry { corner_point, press_reach }
import ./polygon { Chord, Corner, letter }
import ./presses { Pressable }
import ./slices { count_at, known, pieces_at, tally }

pub fn knob_id(corner: Corner) -> HtmlName { "corner-{corner}" }

pub view Knob(corner: Corner) {
  label = corner_point(game.sides, corner, radius: 185.0)
  is_pencil = has_pencil_count(corner)

  <text class="letter" x={label.x} y={label.y} aria-hidden="true">{letter(corner)}</text>
  <Pressable
    target={:corner(corner)}
    id={knob_id(corner)}
    class="knob"
    role="button"
    tabindex="0"
    aria-label="Corner {letter(corner)}, {describe(corner)}"
    aria-pressed={game.picked == corner}
    data-tally={tally(game.board, corner).name}
    class.pencil={is_pencil}
    class.counting={game.counted_from is not none}
    class.linked={game.selected_chord?.skipped_corner(game.sides) == corner}
    transform="translate({corner_point(game.sides, corner).text()})"
    on.keydown.enter={if not event.repeat { game.pick(corner) }}
    on.keydown.space.prevent={if not event.repeat { game.pick(corner) }}
  >
    <circle class="halo" r="25"/>
    if is_pencil {
      <rect class="bead" x="-18" y="-18" width="36" height="36" rx="4"/>
    } else {
      <circle class="bead" r="19"/>
    }
    <text>
      if shown_number(corner) is some(it) { "{it}" }
    </text>
  </Pressable>
}

// The room round a corner's bead, where a near miss still counts. Its halo shows under a mouse.
pub view Reach(corner: Corner) {
  <Pressable
    target={:corner(corner)}
    class="reach"
    transform="translate({corner_point(game.sides, corner).text()})"
  >
    <circle r={press_reach}/><circle class="halo" r="25"/>
  </Pressable>
}

fn has_pencil_count(corner: Corner) -> Bool {
  game.board.is_pencil(Place.of_corner(corner).chord(game.sides))
}

fn shown_number(corner: Corner) -> Int? {
  from = game.counted_from else return count_at(game.board, corner).map(it => Int(it))
  if from == corner {
    0
  } else {
    known(game.board, Chord.between(from, corner)).map(it => Int(it))
  }
}

fn describe(corner: Corner) -> Text {
  if game.counted_from is some(from) and shown_number(corner) is some(number) {
    return "counts {number} from {letter(from)}"
  }

  pieces = pieces_at(game.board, corner).with_noun("piece", "pieces")
  cuts = game.board.cuts()
    .filter(cut => cut.touches(corner) and game.board.is_pencil(cut))
    .map(cut => ", pencil cut {cut.name()}")
    .join("")
  count = count_at(game.board, corner) else return "has {pieces}{cuts}"
  medium = if has_pencil_count(corner) { " in pencil" } else { "" }
  "has {pieces} and needs {count.with_noun("triangle", "triangles")}{medium}{cuts}"
}
