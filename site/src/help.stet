// How to play.
import widgets/shortcuts
import ./keys
import ./geometry { chord_path, corner_point }
import ./lens { Figure }
import ./panel { Panel }
import ./pieces { Pieces }
import ./polygon { Chord }
import ./slices { Triangle }

pub view Help(on.close) {
  <Panel title="How to play" on.close={on.close()}>
    <div class="lessons">
      <section>
        <div class="picture"><Figure labels={["2", "3", "1", "5"]}/></div>
        <h3>"Fill the frill"</h3>
        <p>
          "Every bead holds a positive whole number. In each diamond of four, "
          <b>"left × right is one more than top × bottom"</b>", as in 2 × 3 = 1 × 5 + 1."
        </p>
        <p>
          "A diamond takes on color when it holds. The frill repeats upside down, so each number that you type also fills its twin."
        </p>
      </section>
      <section>
        <div class="picture"><Example/></div>
        <h3>"Slice the polygon"</h3>
        <p>
          "It’s cut into triangles, along diagonals that never cross. "
          <b>"The first row of beads counts the triangles at each corner."</b>
        </p>
        <p>
          "Click two corners to cut, or drag between them, and click a cut to mend it. The dotted threads are the cuts that are still possible."
        </p>
        <p>
          "A cut that would cross others is refused. "
          <b>"Cut through"</b>
          " then mends them all and makes it, unless one is a given, or ink during a trial."
        </p>
      </section>
      <section>
        <h3>"Each feeds the other"</h3>
        <p>
          "Every bead is a diagonal, and "<b>"a 1 is a cut"</b>
          ". Any larger number takes its thread away. A corner that has only triangles round it writes its count in the frill, in blue."
        </p>
        <p>"Every puzzle has one answer, and a hint will explain the next step."</p>
      </section>
      <section>
        <h3>"Try a number in pencil"</h3>
        <p>
          "Choose a blank bead, press "
          <b>"Try"</b>
          ", and type a guess there. Until the trial ends, your new numbers and cuts are dashed pencil, and the ink from before can’t change."
        </p>
        <p>
          <b>"Keep"</b>
          " turns the pencil to ink, and so does finishing the puzzle. "
          <b>"Drop"</b>
          " removes it. "
          <b>"Rule out"</b>
          " removes it, and strikes the guess from its bead."
        </p>
        <p>
          "In a trial, a hint follows the diamonds or shows a dead end, and never looks at the answer."
        </p>
      </section>
      <section>
        <h3>"Strikes"</h3>
        <p>
          "A blank bead with strikes is marked ×. Choose it to list them, and "
          <b>"press a strike to lift it"</b>
          ", though not during a trial."
        </p>
        <p>
          "A struck 1 takes its thread away, and hints leave struck numbers out. You can still write one, since a strike counts only while its bead is blank."
        </p>
      </section>
      <section>
        <h3>"Keys"</h3>
        <p>
          "The arrows move, and the digits type. A caret shows while a second digit could join the first. Tab reaches the corners, the strikes and the buttons."
        </p>
        <shortcuts.Sheet commands={keys.commands}/>
      </section>
    </div>
    <p class="muted">
      "John Conway and Donald Coxeter showed in 1973 that every such frieze comes from a sliced polygon."
    </p>
  </Panel>
}

const example_triangles: List<Triangle> = [
  Triangle { a: 0, b: 1, c: 2 },
  Triangle { a: 0, b: 2, c: 3 },
  Triangle { a: 0, b: 3, c: 4 },
]

view Example() {
  <svg
    viewBox="-195 -200 390 370"
    role="img"
    aria-label="A pentagon whose corners count 3, 1, 2, 2 and 1 triangles"
  >
    <Pieces sides={5} triangles={example_triangles}/>
    for high in [2, 3] { <path d={chord_path(5, Chord { low: 0, high })}/> }
    for corner, count in [3, 1, 2, 2, 1] key corner {
      <g transform="translate({corner_point(5, corner).text()})">
        <circle r="44"/><text>"{count}"</text>
      </g>
    }
  </svg>
}
