import icons { Icon }
import site
import widgets/toasts { ToastList }
import widgets/tooltips { Tooltips }
import ./controls { Keypad, Tools }
import ./creature { Portrait }
import ./cutting { Polygon }
import ./game
import ./guide { FieldGuide }
import ./help { Help }
import ./keys
import ./lens { Lens }
import ./scenery { Scenery }
import ./slug { Slug }
import ./species { Species }
import ./status { Status, panel_id }
import ./strikes { Strikes }

const config = site.Config { base: "./" }

view Page() {
  species = game.species

  <div
    class="sea tinted dark"
    data-depth={species.depth.name}
    style.--hue={species.hue}
    style.--lower-hue={species.lower_hue}
    on.keydown={keys.press(event)}
  >
    <Scenery/>
    <Masthead/>
    <main>
      <section class="frill" aria-label="The slug">
        <div class="portrait"><Portrait is_happy={game.is_solved}/></div>
        <hgroup>
          <h2 class="name">{species.title}</h2>
          <p class="habitat">"{species.depth.title} · no. {game.puzzle.id.serial}"</p>
          <p class="promise">{species.depth.promise}</p>
        </hgroup>
        <Slug key={game.puzzle.id.code()}/>
      </section>
      <section class="slices" aria-label="The polygon behind it">
        <Polygon key={game.puzzle.id.code()}/>
      </section>
      <section id={panel_id} class="talk" aria-label="Advice">
        <div class="remarks"><Status/><Strikes/></div>
        <Lens/>
      </section>
      <section class="pad" aria-label="Controls">
        if game.has_unsaved_moves { <span class="badge unsaved">"Not saved"</span> }
        <Keypad/>
        <Tools/>
      </section>
    </main>
    <Tooltips/>
    <ToastList/>
  </div>
}

view Masthead() {
  var shows_guide = false
  var shows_help = false

  <header class="masthead">
    <h1>"The Sea Slug’s Frill"</h1>
    <button class="ghost" on.click={@shows_help = true}>
      <Icon name={icons.circle_help}/>
      <span class="words">"How to play"</span>
    </button>
    <button class="ghost" on.click={@shows_guide = true}>
      <Icon name={icons.book_open}/>
      <span class="words">"Field guide"</span>
      <span class="badge">"{guide.found_count}/{Species.all.size}"</span>
    </button>
  </header>
  if @shows_help { <Help on.close={@shows_help = false}/> }
  if @shows_guide { <FieldGuide on.close={@shows_guide = false}/> }
}
