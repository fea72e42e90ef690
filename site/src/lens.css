.lens { display: grid; grid-template-columns: repeat(4, 1fr); gap: 0.5rem; margin: 0; padding: 0; list-style: none }

li {
  display: flex;
  align-items: center;
  justify-content: center;
  gap: 0.4rem;
  padding: 0.3rem 0.4rem;
  border: 1px solid transparent;
  border-radius: 12px;
  background: #0003;
  color: #b9c6d6;
}

li.rule { grid-column: 1 / -1; gap: 1rem; font-size: 1.2rem; color: var(--pearl) }
li.ready { border-color: var(--chosen); color: white }
li.holds { color: var(--pearl) }
li.wrong { border-color: var(--wrong); color: #ffb9b0 }

.sum { font-weight: 600; white-space: nowrap }

svg { flex: none; width: 4.25rem }
polygon { fill: var(--bare) }
:is(.holds, .rule) polygon { fill: oklch(0.74 0.17 var(--middle-hue)) }
.wrong polygon { fill: var(--wrong-dark) }
circle { fill: var(--hollow); stroke: var(--hollow-edge); stroke-width: 1.2 }
circle.asked { stroke: var(--chosen); stroke-width: 2 }
text { fill: white; font-size: 13px; font-weight: 700; text-anchor: middle; dominant-baseline: central }
.rule text { font-size: 18px }
text.blank { fill: var(--hollow-edge); font-size: 10px; font-weight: 500 }

/* These go by the width inside the advice's panel, and not by the layout. */
@container (width < 57rem) {
  li:not(.rule) { flex-direction: column; gap: 0; padding-inline: 0 }
  li.rule { min-height: 5.6rem }
  svg { width: 3.7rem }
}

/* The sums have the height that the advice leaves, and drop their pictures if that's too little. */
@container (width >= 32rem) {
  .lens { container: lens / size; min-height: 2.25rem; align-content: end }
}

/* A sum with its picture above it is nearly this high. layouts.css's --panel-height leaves just
   enough, so the two have to change together. */
@container lens (height < 5.85rem) {
  li.rule { min-height: 0; font-size: 1rem }
  svg { width: 0; height: 0 }  /* `display: none` would move most page tests to Chromium. */
}

@container (width < 32rem) {
  .lens { grid-template: 1.6rem 1.6rem / 1fr 1fr; gap: 0.25rem }
  li { padding: 0; border-radius: 8px; font-size: 0.9rem }
  li.rule { grid-row: span 2; min-height: 0; gap: 0.5rem; font-size: 0.95rem }
  li:not(.rule) svg { display: none }
  .rule svg { width: 3.2rem }
}

@container (width < 15rem) {
  .lens { grid-template-rows: 1.4rem 1.4rem }
  li { font-size: 0.78rem }
  li.rule { gap: 0.25rem; font-size: 0.72rem }
  .rule svg { width: 2.6rem }
}
