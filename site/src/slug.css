.slug { display: block; width: 100%; user-select: none; -webkit-user-select: none }

text { text-anchor: middle; dominant-baseline: central; font-weight: 700; pointer-events: none }

.border circle { fill: oklch(0.95 0.05 var(--hue)) }
.border.lower circle { fill: oklch(0.95 0.05 var(--lower-hue)) }
.border text { font-size: 17px; fill: var(--ink) }
.letter { font-size: 22px; fill: white }
.chord { font-size: 12px; font-weight: 500; fill: var(--hollow-edge) }

.tile polygon {
  --tile-hue: calc(var(--hue) + (var(--lower-hue) - var(--hue)) * var(--depth));
  fill: var(--bare);
  stroke: var(--skin);
  stroke-width: 3;
  stroke-linejoin: round;
  transition: fill 0.5s;
}

.tile.holds polygon { fill: oklch(0.74 0.17 var(--tile-hue)) }
.tile.wrong polygon { fill: #2a0712; stroke: var(--wrong) }
.tile text { font-size: 24px; fill: var(--wrong) }

.cell text { font-size: 19px; fill: var(--ink) }
.bead { fill: var(--pearl); stroke: var(--ink); stroke-width: 2; transition: fill 0.25s }

.cell.blank .bead { fill: var(--hollow); stroke: var(--hollow-edge) }
.cell.given .bead { fill: var(--ink); stroke: var(--pearl); stroke-width: 3 }
.cell.given text { fill: white }
.cell.counted .bead { fill: var(--counted) }
.cell.cut .bead { fill: var(--cut) }
.cell.cut.given .bead { fill: var(--ink); stroke: var(--cut) }
.cell.cut.given text { fill: var(--cut) }

/* Pencil is square, dashed and slanted, so that it doesn't take color to tell it from ink. */
.cell.pencil .bead { stroke: var(--trial); stroke-width: 4; stroke-dasharray: 6 4 }
.cell.pencil text { font-style: italic; font-weight: 500 }

.flag, .struck { pointer-events: none }
.struck circle { fill: var(--struck); stroke: var(--ink); stroke-width: 2 }
.struck path { stroke: var(--ink); stroke-width: 2.5; stroke-linecap: round }
.flag circle { fill: var(--trial); stroke: var(--ink); stroke-width: 2 }
.flag text { font-size: 16px; fill: var(--ink) }

/* The caret has a color of its own, so that it isn't read as a 1. */
.caret { fill: #d1005d }
.cell.blank .caret { fill: var(--chosen) }

@media (prefers-reduced-motion: no-preference) {
  .caret { animation: pulse 0.45s ease-in infinite alternate }
}

@keyframes pulse { to { opacity: 0.35 } }

.cell { cursor: pointer; outline: none; -webkit-tap-highlight-color: transparent }
.halo { fill: transparent; stroke: transparent; stroke-width: 3.5; transition: stroke 0.15s }
.cell:focus-visible .halo { stroke: white }
.cell[aria-pressed=true] .halo { fill: var(--ink); stroke: var(--chosen) }
.cell:is(.twin, .linked) .halo { fill: var(--ink); stroke: var(--chosen); stroke-width: 2.5; stroke-dasharray: 5 4.4 }

@media (hover: hover) {
  .cell:not([aria-pressed=true], .twin, .linked):hover .halo { stroke: #fff6 }
}

.outline { fill: #6df5ff40; stroke: var(--chosen); stroke-width: 5; stroke-linejoin: round }

/* When the frill is finished, a wave runs down it from head to tail. */
@media (prefers-reduced-motion: no-preference) {
  .solved :is(.cell, .border, .tile) { animation: ripple 1.1s calc(var(--column) * 70ms) 3 ease-in-out }
  .solved .tile polygon, .solved .bead { transition-delay: calc(var(--column) * 70ms) }
}

@keyframes ripple { 30% { transform: translateY(-9px) } 70% { transform: translateY(5px) } }
