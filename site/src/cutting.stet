// The polygon, which is cut by joining two corners with two clicks or one drag.
import page
import ./game
import ./knob { Knob, Reach, knob_id }
import ./layout {
  Point, chord_path, corner_near, corner_point, corner_reach, outline, polygon_reach,
}
import ./pieces { Pieces }
import ./polygon { Chord, Corner }
import ./slices { threads, triangles }

// `at` is none until the pointer has left the corner, so that a shaky click is still a click.
data Drag { pointer: Int, from: Corner, at: Point? = none }

pub view Polygon() {
  var drag: Drag? = none

  // A mouse's drag ends in a click on whatever it began on, which mustn't count. A finger's
  // doesn't.
  var has_dragged = false

  fn is_click() -> Bool { not replace(edit @has_dragged, false) }

  fn grab(pointer: Int, corner: Corner?) {
    @has_dragged = false
    if corner is some(from) and not game.is_solved { @drag = Drag { pointer, from } }
  }

  fn follow(event: PointerEvent) {
    held = @drag else return
    point = point_of(event)
    is_still_home = held.at is none and corner_near(game.sides, point) == held.from
    if event.id != held.pointer or is_still_home { return }
    @drag = Drag { ..held, at: point }
    @has_dragged = not event.touch
  }

  fn drop(event: PointerEvent) {
    held = @drag else return
    if event.id != held.pointer { return }
    @drag = none
    if held.at is not none and corner_near(game.sides, point_of(event)) is some(to) {
      // A finger's drag would leave the focus on a bead that's no longer the chosen one. This comes
      // first, so that it can't scroll a refusal away.
      Window.focus(knob_id(held.from))
      game.join(held.from, to)
    }
  }

  sides = game.sides

  <svg
    class="polygon"
    viewBox="{-polygon_reach} {-polygon_reach} {2.0 * polygon_reach} {2.0 * polygon_reach}"
    role="group"
    aria-label="The polygon"
    on.pointermove={follow(event)}
    on.pointerup={drop(event)}
    on.pointercancel={@drag = none}
    on.keydown.escape={@drag = none}
  >
    <Pieces sides={sides} triangles={triangles(game.board)}/>
    <Threads from={@drag?.from else game.picked}/>

    // A press goes to what's drawn last: a bead, or else a cut, or else the room round a bead.
    for corner in 0..sides {
      <Reach
        corner={corner}
        on.grab={grab(value, corner)}
        on.press={if is_click() { game.pick(corner) }}
      />
    }
    for chord in game.board.cuts() key chord.name() {
      <Cut
        chord={chord}
        on.grab={grab(value.id, corner_near(sides, point_of(value), within: corner_reach))}
        on.press={if is_click() { game.join(chord.low, chord.high) }}
      />
    }
    if @drag is some(held) and held.at is some(at) {
      <polyline class="knife" points={outline([corner_point(sides, held.from), at])}/>
    }
    for corner in 0..sides {
      <Knob
        corner={corner}
        on.grab={grab(value, corner)}
        on.press={if is_click() { game.pick(corner) }}
      />
    }
  </svg>
}

fn point_of(event: PointerEvent) -> Point {
  box = page.rect(".polygon") else panic("the event came from the polygon")
  scale = 2.0 * polygon_reach / box.width
  Point {
    x: (event.client_x - box.x) * scale - polygon_reach,
    y: (event.client_y - box.y) * scale - polygon_reach,
  }
}

// The threads, and the chosen bead's diagonal. Those that leave the corner `from` are brighter.
view Threads(from: Corner?) {
  for chord in threads(game.board) key chord.name() {
    <path
      class="thread"
      class.near={from is some(corner) and chord.touches(corner)}
      data-chord={chord.name()}
      d={chord_path(game.sides, chord)}
    />
  }
  if game.selected_chord is some(chord) {
    <path class="chosen" data-chord={chord.name()} d={chord_path(game.sides, chord)}/>
  }
}

view Cut(chord: Chord, on.grab: PointerEvent, on.press) {
  path = chord_path(game.sides, chord)

  <g
    class="cut"
    class.fixed={game.board.is_given(chord) or game.board.is_locked(chord) or game.is_solved}
    class.pencil={game.board.is_pencil(chord)}
    data-chord={chord.name()}
    role="presentation"
    on.pointerdown={if event.button == 0 { on.grab(event) }}
    on.pointermove={}
    on.click={on.press()}
  >
    <path class="edge" d={path} pathLength="1"/>
    <path class="line" d={path} pathLength="1"/>
  </g>
}
