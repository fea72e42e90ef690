// The polygon, which is cut by joining two corners with two clicks or one drag.
import ./game
import ./knob { Knob, knob_id }
import ./layout { Point, chord_path, corner_near, corner_point, outline, polygon_reach }
import ./pieces { Pieces }
import ./polygon { Chord, Corner }
import ./slices { threads, triangles }

// `at` is none until the pointer has left the corner, so that a shaky click is still a click.
data Drag { pointer: Int, from: Corner, at: Point? = none }

pub view Polygon() {
  var drag: Drag? = none

  // A mouse's drag ends in a click on the corner where it began, which mustn't count. A finger's
  // doesn't.
  var has_dragged = false

  fn follow(event: PointerEvent) {
    held = @drag else return
    point = point_of(event)
    is_still_home = held.at is none and corner_near(game.sides, point) == held.from
    if event.id != held.pointer or is_still_home { return }
    @drag = Drag { ..held, at: point }
    @has_dragged = not event.touch
  }

  fn drop(event: PointerEvent) {
    held = @drag else return
    if event.id != held.pointer { return }
    @drag = none
    if held.at is not none and corner_near(game.sides, point_of(event)) is some(to) {
      game.join(held.from, to)

      // A finger's drag would leave the focus on a bead that's no longer the chosen one.
      Window.focus(knob_id(held.from))
    }
  }

  sides = game.sides

  <svg
    class="polygon"
    viewBox="{-polygon_reach} {-polygon_reach} {2.0 * polygon_reach} {2.0 * polygon_reach}"
    role="group"
    aria-label="The polygon"
    on.pointermove={follow(event)}
    on.pointerup={drop(event)}
    on.pointercancel={@drag = none}
    on.keydown.escape={@drag = none}
  >
    <Pieces sides={sides} triangles={triangles(game.board)}/>
    <Lines from={@drag?.from else game.picked}/>
    if @drag is some(held) and held.at is some(at) {
      <polyline class="knife" points={outline([corner_point(sides, held.from), at])}/>
    }
    for corner in 0..sides {
      <Knob
        corner={corner}
        on.grab={
          @has_dragged = false
          if not game.is_solved { @drag = Drag { pointer: value, from: corner } }
        }
        on.press={if not replace(edit @has_dragged, false) { game.pick(corner) }}
      />
    }
  </svg>
}

fn point_of(event: PointerEvent) -> Point {
  scale = 2.0 * polygon_reach / event.width
  Point { x: event.x * scale - polygon_reach, y: event.y * scale - polygon_reach }
}

// The threads and the cuts. The threads that leave the corner `from` are brighter.
view Lines(from: Corner?) {
  for chord in threads(game.board) key chord.name() {
    <path
      class="thread"
      class.near={from is some(corner) and chord.touches(corner)}
      data-chord={chord.name()}
      d={chord_path(game.sides, chord)}
    />
  }
  if game.selected_chord is some(chord) {
    <path class="chosen" data-chord={chord.name()} d={chord_path(game.sides, chord)}/>
  }
  for chord in game.board.cuts() key chord.name() { <Cut chord={chord}/> }
}

view Cut(chord: Chord) {
  path = chord_path(game.sides, chord)

  <g
    class="cut"
    class.fixed={game.board.is_given(chord) or game.board.is_ink(chord) or game.is_solved}
    class.pencil={game.board.is_pencil(chord)}
    data-chord={chord.name()}
    role="presentation"
    on.click={game.join(chord.low, chord.high)}
  >
    <path class="edge" d={path} pathLength="1"/>
    <path class="line" d={path} pathLength="1"/>
  </g>
}
