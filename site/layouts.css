/* The page's four layouts. A screen gets the last one that it matches.

   Wide      Any screen, such as a laptop. The frill is beside the polygon, and below them the
             advice is beside the keypad.
   Stacked   Under 56rem (896px) wide, or taller than it's wide, such as a tablet. The frill and
             the advice each have a row, above the polygon and the keypad.
   Upright   Under 35.5rem (568px) wide: a phone. All is in one column, which scrolls behind a
             keypad that stays at the bottom.
   Sideways  At least 35.5rem wide and under 30rem (480px) high: a phone on its side. The advice
             and the keypad stay down the right, and the pictures scroll beside them.

   35.5rem is the width of the smallest sideways phone. It's in four queries here, and in
   status.stet's `upright_layout`, and those have to change together. So do the three of 30rem.

   The views' own sheets don't ask the screen's size, apart from guide.css for its cards. They come
   after this one, so its rules are inside .sea to outrank theirs. */
.sea {

  /* ---- Wide ---- */

  /* The advice's panel holds its padding, two lines of words (3rem, in status.css) and the sums
     with their pictures (5.85rem, in lens.css). If it's any lower, the sums drop their pictures. */
  --panel-height: 11.3rem;

  main {
    flex: 1;
    display: grid;
    grid-template: "frill slices" 1fr "talk pad" auto / minmax(0, 1fr) minmax(17rem, 29%);
    gap: 0.5rem 1.5rem;
    max-height: 56rem;
    margin-block: auto;
    padding-bottom: 1.25rem;
  }

  .talk { min-height: var(--panel-height) }
  .portrait { display: none }

  /* The pictures shrink, down to a least size, so that the page needn't scroll. Besides the panel,
     each leaves 4.75rem for the masthead and main's gap and padding. The frill leaves 3.7rem more
     for its heading, and the polygon about 2rem to spare. */
  .slug { max-height: max(20rem, 100dvh - var(--panel-height) - 8.45rem) }
  .slices { width: min(100%, max(17rem, 100dvh - var(--panel-height) - 6.7rem)) }

  /* ---- Stacked ---- */

  @media (width < 56rem), (orientation: portrait) {
    main { grid-template: "frill frill" auto "talk talk" auto "slices pad" 1fr / minmax(0, 1fr) minmax(0, 1fr); max-height: none }
    .pad { align-self: center }
  }

  /* ---- All but Upright ---- */

  /* A trial's buttons make a fourth row in the same height, so that the frill stays where it is. */
  @media (width >= 35.5rem) {
    .keypad.short { row-gap: 3px }
    .keypad.short button { height: 2rem; min-height: 0 }
  }

  /* ---- Both Upright and Sideways ---- */

  @media (width < 35.5rem), (height < 30rem) {
    /* The frill is drawn small, so its beads take more of it. */
    .cell text { font-size: 23px }
    .chord { font-size: 15px }
    .cell .bead { r: 21px }
    .cell rect.bead { scale: 1.15 }
    .cell .halo { r: 27px }

    .keypad, .tools, .trial { gap: 3px }
    .keypad button { border-radius: 8px }
    .tools button { padding-inline: 0.4rem; font-size: 0.9rem }
    .tools .icon { width: 2.1rem; min-width: 0; padding: 0 }
    .trial.open + .hint svg { display: none }
    .trial button { min-width: 2.75rem }

    /* The masthead has room for just its buttons' icons, so their words are only spoken. */
    @media (width < 52rem) {
      .masthead { gap: 0 }
      .words { position: absolute; width: 1px; height: 1px; overflow: hidden; clip-path: inset(50%) }
    }

    /* A second row of strikes would push the sums out of sight, so a long list closes up. */
    @media (height < 30rem) {
      .strikes:has(button:nth-of-type(6)) {
        gap: 2px;
        span { display: none }
        button { width: 1.6rem; height: 1.6rem; font-size: 0.9rem }
      }
    }
  }

  /* ---- Upright ---- */

  @media (width < 35.5rem) {
    /* The panel holds its padding, four lines of words (4.7rem, below), a row of strikes and two
       rows of sums. */
    --panel-height: 12rem;

    /* This clears the keypad's panel, which is 6.2rem high, and "Not saved" on top of it. */
    --clearance: 8.5rem;

    main { display: flex; flex-direction: column; padding-bottom: 0 }

    /* Only the band fits, so the slug's face goes beside its name. */
    .slug { justify-self: center; width: calc(100vw * var(--overhang)); max-width: none; max-height: none }
    .frill { position: relative }
    .portrait { display: block; position: absolute; top: 0; width: 3.2rem }
    hgroup { min-height: 4.2rem; padding-left: 4rem; align-content: center; font-size: 0.85rem }
    .name { font-size: 1.35rem }

    .talk { gap: 0.3rem; padding: 0.5rem }
    .saying { min-height: 4.7rem }
    .advice { font-size: 0.9rem; line-height: 1.3 }

    /* This is as wide as the narrowest phone, of 20rem, has room for. */
    .slices { order: 1; width: 18.5rem }

    .pad { order: 2; position: sticky; bottom: 0; align-self: stretch; gap: 0.3rem; margin: auto -0.75rem 0; padding: 0.5rem; border-radius: 18px 18px 0 0 }
    .keypad { grid-template-columns: repeat(11, 1fr) }
    .keypad .erase { grid-column: auto }

    /* Whatever gets the focus, or replies to a press, is scrolled clear of the keypad. */
    .cell, .knob, .saying, .saying > *, .strikes button { scroll-margin-block: 0.5rem var(--clearance) }

    /* There's no height to spare, so from 22.5rem a trial's buttons squeeze in beside the others.
       Below that they have a row of their own, which has to be cleared too. */
    @media (width >= 22.5rem) {
      .trial.open { flex: auto; order: 0 }
    }

    @media (width < 22.5rem) {
      main:has(.trial.open) { --clearance: 11.5rem }
    }
  }

  /* ---- Sideways ---- */

  @media (width >= 35.5rem) and (height < 30rem) {
    /* The side holds a row of eight strikes, and is narrow enough for lens.css's smallest sums. */
    --side: 15rem;

    /* The keypad's panel holds a trial's four rows of 2rem. The advice has the rest of the side. */
    --pad-height: 9.6rem;

    padding-right: calc(var(--side) + 0.25rem);

    main { display: block; margin: 0; padding: 0 }
    .masthead { height: 2.25rem; padding: 0 0.5rem }
    h1 { font-size: 1rem }
    hgroup { padding-inline: 0.5rem; font-size: 0.75rem; line-height: 1.25 }
    .name { font-size: 1.15rem }

    /* The frill has the height that the masthead and its heading leave, which take 4.6rem. At
       17.5rem, the beads of ten corners are 22 pixels wide. */
    .frill { overflow-x: clip }
    .slug { height: max(17.5rem, 100dvh - 4.6rem); max-height: none }

    /* The whole slug would make the beads too small to tap, so only the band shows. */
    @media (width < 52rem) {
      .slug { justify-self: center; width: calc(100% * var(--overhang)); max-width: none }
    }

    /* Here the width limits the beads, and more height would only push them off the screen. */
    @media (width < 38rem) {
      .slug { height: auto }
    }

    /* A finger can scroll beside the polygon. */
    .slices { width: min(100% - 6rem, 100dvh - 1rem); margin: 0.5rem auto }

    .talk, .pad { position: fixed; right: 0.25rem; width: var(--side); gap: 0.25rem; padding: 0.4rem; border-radius: 14px }
    .talk { top: 0.25rem; bottom: calc(var(--pad-height) + 0.5rem); min-height: 0; padding-bottom: 0.8rem; grid-template-rows: none; align-content: space-between }
    .pad { bottom: 0.25rem; height: var(--pad-height) }
    .tools:has(.open) button { height: 2rem; min-height: 0; padding-block: 0; border-radius: 8px }

    .saying { flex-direction: column; align-items: stretch; gap: 0.3rem; min-height: auto }
    .advice { font-size: 0.85rem; line-height: 1.25 }

    /* A refusal's words get shorter once no second digit can join, and its button mustn't move. */
    .advice:has(+ .through) { min-height: 4lh }

    /* The button gives up some height to a row of strikes. */
    .saying:has(+ .strikes) button { height: 2rem; min-height: 0; padding-block: 0 }
  }
}
