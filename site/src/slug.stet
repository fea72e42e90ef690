// The frill: its numbers, and the diamonds between them.
import ./band { Place, last_column, places }
import ./creature { Creature }
import ./diamonds { verdict }
import ./game
import ./geometry { diamond_outline, on_slug, place_point, slug_extent, slug_overhang }
import ./polygon { Chord, letter }
import ./slices { is_counted, known }

pub view Slug() {
  sides = game.sides
  extent = slug_extent(sides)

  <svg
    class="slug"
    class.solved={game.is_solved}
    viewBox="{-extent.x} {-extent.y} {2.0 * extent.x} {2.0 * extent.y}"
    style.--overhang={slug_overhang(sides)}
    role="group"
    aria-label="The frill"
  >
    <Creature sides={sides} is_happy={game.is_solved}/>
    for place in places(sides) key (place.start, place.span) {
      if place.is_inner(sides) and place.column() + 2 <= last_column(sides) {
        <Tile place={place}/>
      }
    }
    if game.hint?.tile() is some(place) {
      <polygon class="outline" points={diamond_outline(sides, place)}/>
    }
    for place in places(sides) key (place.start, place.span) {
      <g transform="translate({place_point(sides, place).text()})" style.--column={place.column()}>
        if place.is_inner(sides) {
          <Cell place={place}/>
        } else {
          <g class="border" class.lower={place.span > 1} aria-hidden="true">
            <circle r="13"/><text>"1"</text>
          </g>
        }
      </g>
    }
    for corner in 0..sides {
      <text
        class="letter"
        aria-hidden="true"
        transform="translate({on_slug(sides, 2 * corner, 2).plus(0.0, -41.0).text()})"
      >
        {letter(corner)}
      </text>
    }
  </svg>
}

// The diamond to the right of a place, which takes on the slug's color once it obeys the rule.
view Tile(place: Place) {
  middle = on_slug(game.sides, place.column() + 1, place.span)
  state = verdict(game.board, place.diamond(game.sides))

  <g
    class="tile"
    class.holds={state is :holds}
    class.wrong={state.is_wrong()}
    style.--column={place.column() + 1}
    style.--depth={F64(place.span - 2) / F64(game.sides - 4)}
  >
    <polygon points={diamond_outline(game.sides, place)}/>
    if state.is_wrong() { <text x={middle.x} y={middle.y}>"≠"</text> }
  </g>
}

pub fn cell_id(place: Place) -> HtmlName { "bead-{place.span}-{place.column()}" }

view Cell(place: Place) {
  chord = place.chord(game.sides)
  number = known(game.board, chord)
  is_given = game.board.is_given(chord)
  is_pencil = game.board.is_pencil(chord)
  is_tab_stop = place == (game.selected else Place.of_corner(0))

  <g
    id={cell_id(place)}
    class="cell"
    role="button"
    tabindex={if is_tab_stop { 0 } else { -1 }}
    aria-label="{place.name(game.sides)}, {describe(chord)}"
    aria-pressed={game.selected == place}
    class.given={is_given}
    class.pencil={is_pencil}
    class.blank={number is none}
    class.cut={number == 1}
    class.counted={is_counted(game.board, chord)}
    class.twin={game.selected_chord == chord and game.selected != place}
    class.linked={game.picked is some(corner) and chord.touches(corner)}
    on.click={game.select(place)}
    on.keydown.enter={game.select(place)}
    on.focus={if game.selected != place { game.select(place) }}
  >
    <circle class="halo" r="24"/>
    if is_pencil {
      <rect class="bead" x="-17" y="-17" width="34" height="34" rx="4"/>
    } else {
      <circle class="bead" r="18"/>
    }
    <text>
      if number is some(it) { "{it}" }
    </text>
    if game.selected == place
        and game.awaits_digit
        and not is_given
        and not game.board.is_locked(chord) {
      <rect
        class="caret"
        x={if number is some(1..=9) { 8 } else { 13 }}
        y="-10"
        width="3"
        height="20"
      />
    }
  </g>
  if number is none {
    <text class="chord" aria-hidden="true">{chord.name()}</text>
  }
  if not game.board.struck_from(chord).is_empty() {
    <g class="struck" data-chord={chord.name()} aria-hidden="true" transform="translate(17,-15)">
      <circle r="9"/><path d="M-4,-4 4,4 M4,-4 -4,4"/>
    </g>
  }
  if game.board.trial?.bead == chord {
    <g class="flag" data-chord={chord.name()} aria-hidden="true" transform="translate(-18,-16)">
      <circle r="10"/><text>"?"</text>
    </g>
  }
}

fn describe(chord: Chord) -> Text {
  on_trial = if game.board.trial?.bead == chord { ", on trial" } else { "" }
  struck = game.board.struck_from(chord).map(it => ", {it} struck").join("")
  number = known(game.board, chord) else return "blank{struck}{on_trial}"
  if game.board.is_given(chord) { return "given {number}" }
  if game.board.is_pencil(chord) { "pencil {number}{on_trial}" } else { "{number}" }
}
