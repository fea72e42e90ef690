// The diamonds round the chosen bead, each written out as a sum.
import ./band { Place }
import ./board { Entry }
import ./diamonds { Sum }
import ./game
import ./polygon { Chord }

pub view Lens() {
  <ul class="lens" aria-label="Diamonds">
    if game.selected is some(place) {
      for i, left in place.diamonds_touching(game.sides) key i { <Working left={left}/> }
    } else {
      <li class="rule">
        <Figure labels={["←", "→", "↑", "↓"]}/>
        <span class="sum">"Left × Right = Top × Bottom + 1"</span>
      </li>
    }
  </ul>
}

view Working(left: Place) {
  diamond = left.diamond(game.sides)
  sum = Sum.of(game.board, diamond)
  verdict = sum.verdict()
  labels = [
    label(sum.left, diamond.left),
    label(sum.right, diamond.right),
    label(sum.top, diamond.top),
    label(sum.bottom, diamond.bottom),
  ]
  sign = if verdict.is_wrong() { "≠" } else { "=" }

  <li
    class.holds={verdict is :holds}
    class.wrong={verdict.is_wrong()}
    class.ready={verdict is :needs(_)}
  >
    <Figure labels={labels}/>
    <span class="sum">"{labels[0]}×{labels[1]} {sign} {labels[2]}×{labels[3]}+1"</span>
  </li>
}

fn label(number: Entry?, chord: Chord) -> Text {
  if number is some(it) { return "{it}" }
  if game.selected_chord == chord { "?" } else { chord.name() }
}

// A small diamond, with labels for its left, right, top and bottom.
pub view Figure(labels: [Text; 4]) {
  <svg viewBox="-38 -38 76 76" aria-hidden="true">
    <polygon points="-34,0 0,-34 34,0 0,34"/>
    for i, (x, y) in [(-26, 0), (26, 0), (0, -26), (0, 26)] key i {
      <circle cx={x} cy={y} r="11" class.asked={labels[i] == "?"}/>
      <text x={x} y={y} class.blank={labels[i].size == 2 and labels[i].to_int() is none}>
        {labels[i]}
      </text>
    }
  </svg>
}
