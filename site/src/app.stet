import ./game
import ./slug { Slug }

view Page() {
  species = game.species

  <div
    class="sea dark"
    data-depth={species.depth.name}
    style.--hue={species.hue}
    style.--lower-hue={species.lower_hue}
  >
    <header class="masthead"><h1>"The Sea Slug’s Frill"</h1></header>
    <main><Slug/></main>
  </div>
}
