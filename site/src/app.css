.masthead, main { width: min(100%, 100rem); margin-inline: auto; padding-inline: clamp(0.75rem, 2.5vw, 2rem) }
.masthead { display: flex; align-items: center; gap: 0.5rem; padding-block: 0.7rem 0.3rem }

main {
  flex: 1;
  display: grid;
  grid-template: "frill slices" 1fr "talk pad" auto / minmax(0, 1fr) minmax(17rem, 29%);
  gap: 0.5rem 1.5rem;
  max-height: 56rem;
  margin-block: auto;
  padding-bottom: 1.25rem;
}

.frill { grid-area: frill; display: grid; grid-template: auto 1fr / minmax(0, 1fr); align-items: center }
hgroup { display: flex; flex-wrap: wrap; align-items: baseline; gap: 0 0.75rem }
hgroup > * { margin: 0 }
.name { font: italic 700 2rem / 1.2 var(--font-heading); color: oklch(0.9 0.09 var(--hue)) }
.habitat, .promise { color: #d3e4ea }
.promise { flex-basis: 100% }

.slices { grid-area: slices; place-self: center; width: min(100%, max(17rem, 100dvh - 18rem)) }
.talk, .pad { padding: 0.9rem 1rem; border: 1px solid var(--glass-edge); border-radius: 18px; background: #11202f }
.pad { grid-area: pad; position: relative; display: grid; gap: 0.6rem; align-content: space-between }

/* As a size container, it takes no size from what's in it, so no advice can move a key or a corner. */
.talk {
  grid-area: talk;
  container-type: size;
  min-height: 11.3rem;
  overflow-y: auto;
  display: grid;
  grid-template: max-content 1fr / 100%;
  gap: 0.5rem;
}

/* The strikes go beside the advice if there's room, and otherwise below it. */
.remarks { display: flex; flex-wrap: wrap; gap: inherit }

h1 { margin: 0 auto 0 0; font-size: 1.2rem; letter-spacing: 0.02em }
.masthead button { color: var(--pearl) }
.badge { background: #0005; color: var(--cut) }

/* This sits on the keypad's top edge, so that nothing moves when it comes and goes. */
.unsaved { position: absolute; right: 1rem; bottom: calc(100% - 0.35rem); background: var(--wrong-dark); color: white }

.portrait { display: none }

@media (width < 56rem), (orientation: portrait) {
  main { grid-template: "frill frill" auto "talk talk" auto "slices pad" 1fr / minmax(0, 1fr) minmax(0, 1fr); max-height: none }
  .pad { align-self: center }
}

@media (width < 35.5rem), (width < 52rem) and (height < 30rem) {
  .masthead { gap: 0 }
  .words { position: absolute; width: 1px; height: 1px; overflow: hidden; clip-path: inset(50%) }
}

/* On a phone, the keypad stays at the bottom of the screen while the pictures scroll. */
@media (width < 35.5rem) {
  main { --clearance: 8.5rem; display: flex; flex-direction: column; padding-bottom: 0 }
  .frill { position: relative }
  .portrait { display: block; position: absolute; top: 0; width: 3.2rem }
  hgroup { min-height: 4.2rem; padding-left: 4rem; align-content: center; font-size: 0.85rem }
  .name { font-size: 1.35rem }
  .slices { order: 1; width: 18.5rem }
  .talk { min-height: 12rem; gap: 0.3rem; padding: 0.5rem }
  .pad { order: 2; position: sticky; bottom: 0; align-self: stretch; gap: 0.3rem; margin: auto -0.75rem 0; padding: 0.5rem; border-radius: 18px 18px 0 0 }

  /* Whatever gets the focus, or replies to a press, is scrolled clear of the keypad and "Not saved". */
  main :global(:is(.cell, .knob, .saying, .saying > *, .strikes button)) { scroll-margin-block: 0.5rem var(--clearance) }
}

/* Here a trial's buttons have a row of their own. */
@media (width < 22.5rem) {
  main:has(:global(.trial.open)) { --clearance: 11.5rem }
}

/* Held sideways, it has the advice and the keypad down one side, and the pictures scroll beside them. */
@media (width >= 35.5rem) and (height < 30rem) {
  .sea { --side: 15rem; --pad-height: 9.6rem; padding-right: calc(var(--side) + 0.25rem) }
  .masthead { height: 2.25rem; padding: 0 0.5rem }
  h1 { font-size: 1rem }
  main { display: block; margin: 0; padding: 0 }
  .frill { overflow-x: clip }
  hgroup { padding-inline: 0.5rem; font-size: 0.75rem; line-height: 1.25 }
  .name { font-size: 1.15rem }
  .slices { width: min(100% - 6rem, 100dvh - 1rem); margin: 0.5rem auto }  /* A finger scrolls beside it. */
  .talk, .pad { position: fixed; right: 0.25rem; width: var(--side); gap: 0.25rem; padding: 0.4rem; border-radius: 14px }
  .talk { top: 0.25rem; bottom: calc(var(--pad-height) + 0.5rem); min-height: 0; padding-bottom: 0.8rem; grid-template-rows: none; align-content: space-between }
  .pad { bottom: 0.25rem; height: var(--pad-height) }
}
