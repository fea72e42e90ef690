import widgets/tooltips { Tooltips }
import ./controls { Keypad, Tools }
import ./cutting { Polygon }
import ./game
import ./keys
import ./lens { Lens }
import ./slug { Slug }
import ./status { Status }

view Page() {
  species = game.species

  <div
    class="sea dark"
    data-depth={species.depth.name}
    style.--hue={species.hue}
    style.--lower-hue={species.lower_hue}
    on.keydown={keys.press(event)}
  >
    <header class="masthead"><h1>"The Sea Slug’s Frill"</h1></header>
    <main>
      <section class="frill" aria-label="The slug"><Slug/></section>
      <section class="slices" aria-label="The polygon behind it"><Polygon/></section>
      <section class="talk" aria-label="Advice"><Status/><Lens/></section>
      <section class="pad" aria-label="Controls"><Keypad/><Tools/></section>
    </main>
    <Tooltips/>
  </div>
}
