// A mouse or a finger on the polygon. A press ends as a click, or as a drag from corner to corner.
import page
import ./game
import ./knob { knob_id }
import ./geometry { Point, corner_near, drag_reach, polygon_extent, press_reach }
import ./polygon { Chord, Corner }

// What a press can land on.
pub type Target = corner(Corner) | cut(Chord)

// `at` is none until the pointer has left the corner, so that a shaky click is still a click.
pub data Drag { pointer: Int, from: Corner, at: Point? = none }

pub var drag: Drag? = none

// A mouse's drag ends in a click on whatever it began on, which mustn't count. A finger's doesn't.
var has_dragged = false

// A drag ends with the puzzle that it began in.
task forget_drag {
  restart on game.puzzle.id

  @drag = none
  @has_dragged = false
}

// A part of the polygon that takes presses. One that takes keys too gives its own role.
//
// The empty `on.pointermove` makes it hold on to the pointer until that's lifted, even outside the
// polygon. The moves and the lift bubble up to the polygon, which calls `follow` and `drop`.
pub view Pressable(target: Target, children: view(), ...g) {
  <g
    role="presentation"
    ...
    on.pointerdown={if event.button == 0 { grab(target, event) }}
    on.pointermove={}
    on.click={click(target)}
  >
    children()
  </g>
}

fn click(target: Target) {
  if replace(edit @has_dragged, false) { return }
  match target {
    :corner(corner) => game.pick(corner)
    :cut(chord) => game.join(chord.low, chord.high)
  }
}

fn grab(target: Target, event: PointerEvent) {
  @has_dragged = false
  start: Corner? = match target {
    :corner(corner) => corner
    :cut(_) => corner_near(game.sides, point_of(event), press_reach)
  }

  if start is some(from) and not game.is_solved { @drag = Drag { pointer: event.id, from } }
}

pub fn follow(event: PointerEvent) {
  held = @drag else return
  point = point_of(event)
  is_still_home = held.at is none and corner_near(game.sides, point, drag_reach) == held.from
  if event.id != held.pointer or is_still_home { return }
  @drag = Drag { ..held, at: point }
  @has_dragged = not event.touch
}

pub fn drop(event: PointerEvent) {
  held = @drag else return
  if event.id != held.pointer { return }
  @drag = none
  if held.at is not none and corner_near(game.sides, point_of(event), drag_reach) is some(to) {
    // A finger's drag would leave the focus on a bead that's no longer the chosen one. This comes
    // first, so that it can't scroll a refusal away.
    Window.focus(knob_id(held.from))
    game.join(held.from, to)
  }
}

pub fn call_off_drag() { @drag = none }

fn point_of(event: PointerEvent) -> Point {
  box = page.rect(".polygon") else panic("the event came from the polygon")
  scale = 2.0 * polygon_extent / box.width
  Point {
    x: (event.client_x - box.x) * scale - polygon_extent,
    y: (event.client_y - box.y) * scale - polygon_extent,
  }
}
