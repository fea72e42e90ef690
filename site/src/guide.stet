// The field guide, which is both the list of puzzles and the collection of those that are finished.
import ./address { link_to }
import ./game
import ./panel { Panel }
import ./pieces { Pieces }
import ./species { Depth, Species }

pub live found_count = Species.all.count(species => game.logbook.solved_count(species) > 0)

pub view FieldGuide(on.close) {
  <Panel title="Field guide" on.close={on.close()}>
    <p class="muted">
      "You’ve found {@found_count} of {Species.all.size} species. Each has as many puzzles as you like."
    </p>
    for depth in Depth.all {
      <section class="depth" data-depth={depth.name}>
        <h3>{depth.title}" "<small>{depth.promise}</small></h3>
        <ul>
          for species in Species.all if species.depth == depth {
            <li><Specimen species={species} on.choose={on.close()}/></li>
          }
        </ul>
      </section>
    }
  </Panel>
}

view Specimen(species: Species, on.choose) {
  solved = game.logbook.solved_count(species)
  triangles = game.logbook.sightings.get(species.name)?.triangles else []

  <a
    class="tinted"
    href={link_to(game.logbook.first_unsolved(species))}
    aria-current={if game.species == species { "true" }}
    data-species={species.name}
    style.--hue={species.hue}
    style.--lower-hue={species.lower_hue}
    on.click={on.choose()}
  >
    <svg viewBox="-155 -155 310 310" aria-hidden="true">
      <Pieces sides={species.sides} triangles={triangles}/>
    </svg>
    <span>
      <b>{species.title}</b>
      <small>
        if solved == 0 { "{species.sides} corners" } else { "{solved} solved" }
      </small>
    </span>
  </a>
}
