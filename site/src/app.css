/* Where these parts go on each kind of screen is in ../layouts.css. */
.masthead, main { width: min(100%, 100rem); margin-inline: auto; padding-inline: clamp(0.75rem, 2.5vw, 2rem) }
.masthead { display: flex; align-items: center; gap: 0.5rem; padding-block: 0.7rem 0.3rem }

.frill { grid-area: frill; display: grid; grid-template: auto 1fr / minmax(0, 1fr); align-items: center }
hgroup { display: flex; flex-wrap: wrap; align-items: baseline; gap: 0 0.75rem }
hgroup > * { margin: 0 }
.name { font: italic 700 2rem / 1.2 var(--font-heading); color: oklch(0.9 0.09 var(--hue)) }
.habitat, .promise { color: #d3e4ea }
.promise { flex-basis: 100% }

.slices { grid-area: slices; place-self: center }
.talk, .pad { padding: 0.9rem 1rem; border: 1px solid var(--glass-edge); border-radius: 18px; background: #11202f }
.pad { grid-area: pad; position: relative; display: grid; gap: 0.6rem; align-content: space-between }

/* As a size container, it takes no size from what's in it, so no advice can move a key or a corner. */
.talk {
  grid-area: talk;
  container-type: size;
  overflow-y: auto;
  display: grid;
  grid-template: max-content 1fr / 100%;
  gap: 0.5rem;
}

/* The strikes go beside the advice if there's room, and otherwise below it. */
.remarks { display: flex; flex-wrap: wrap; gap: inherit }

h1 { margin: 0 auto 0 0; font-size: 1.2rem; letter-spacing: 0.02em }
.masthead button { color: var(--pearl) }
.badge { background: #0005; color: var(--cut) }

/* This sits on the keypad's top edge, so that nothing moves when it comes and goes. */
.unsaved { position: absolute; right: 1rem; bottom: calc(100% - 0.35rem); background: var(--wrong-dark); color: white }
