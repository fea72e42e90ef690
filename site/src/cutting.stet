// The polygon, which is cut by joining two corners with two clicks or one drag.
import ./game
import ./knob { Knob, Reach }
import ./geometry { chord_path, corner_point, outline, polygon_extent }
import ./pieces { Pieces }
import ./polygon { Chord, Corner }
import ./presses { Pressable }
import ./slices { threads, triangles }

pub view Polygon() {
  sides = game.sides

  <svg
    class="polygon"
    viewBox="{-polygon_extent} {-polygon_extent} {2.0 * polygon_extent} {2.0 * polygon_extent}"
    role="group"
    aria-label="The polygon"
    on.pointermove={presses.follow(event)}
    on.pointerup={presses.drop(event)}
    on.pointercancel={presses.call_off_drag()}
    on.keydown.escape={presses.call_off_drag()}
  >
    <Pieces sides={sides} triangles={triangles(game.board)}/>
    <Threads from={presses.drag?.from else game.picked}/>

    // A press goes to what's drawn last: a bead, or else a cut, or else the room round a bead.
    for corner in 0..sides { <Reach corner={corner}/> }
    for chord in game.board.cuts() key chord.name() { <Cut chord={chord}/> }
    if presses.drag is some(held) and held.at is some(at) {
      <polyline class="knife" points={outline([corner_point(sides, held.from), at])}/>
    }
    for corner in 0..sides { <Knob corner={corner}/> }
  </svg>
}

// The threads, and the chosen bead's diagonal. Those that leave the corner `from` are brighter.
view Threads(from: Corner?) {
  for chord in threads(game.board) key chord.name() {
    <path
      class="thread"
      class.near={from is some(corner) and chord.touches(corner)}
      data-chord={chord.name()}
      d={chord_path(game.sides, chord)}
    />
  }
  if game.selected_chord is some(chord) {
    <path class="chosen" data-chord={chord.name()} d={chord_path(game.sides, chord)}/>
  }
}

view Cut(chord: Chord) {
  path = chord_path(game.sides, chord)

  <Pressable
    target={:cut(chord)}
    class="cut"
    class.fixed={game.board.is_given(chord) or game.board.is_locked(chord) or game.is_solved}
    class.pencil={game.board.is_pencil(chord)}
    data-chord={chord.name()}
  >
    <path class="edge" d={path} pathLength="1"/>
    <path class="line" d={path} pathLength="1"/>
  </Pressable>
}
