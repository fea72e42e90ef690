text { text-anchor: middle; dominant-baseline: central; font-weight: 700; pointer-events: none }

.letter { font-size: 17px; fill: var(--pearl) }

.knob, .reach { cursor: pointer; outline: none; -webkit-tap-highlight-color: transparent }
.knob text { font-size: 20px; fill: var(--ink) }
.reach { fill: transparent }
.halo { fill: transparent; stroke: transparent; stroke-width: 3.5; transition: stroke 0.15s; pointer-events: none }
.bead { fill: var(--pearl); stroke: var(--ink); stroke-width: 2; transition: fill 0.25s }

.knob[data-tally=unknown] .bead { fill: var(--hollow); stroke: var(--hollow-edge) }
.knob[data-tally=met] .bead { fill: var(--counted) }
.knob.counting .bead { fill: var(--pearl) }
.knob[data-tally=wrong] .bead { fill: var(--wrong-dark); stroke: var(--wrong); stroke-dasharray: 5 3 }
.knob[data-tally=wrong] text { fill: white }

.knob.pencil .bead { stroke: var(--trial); stroke-width: 4; stroke-dasharray: 6 4 }
.knob.pencil text { font-style: italic; font-weight: 500 }

.knob.linked .halo { fill: var(--ink); stroke: var(--chosen); stroke-width: 2.5; stroke-dasharray: 5 4.8 }
.knob:focus-visible .halo { stroke: white }
.knob[aria-pressed=true] .halo { fill: var(--ink); stroke: var(--chosen) }

@media (hover: hover) {
  .knob:not([aria-pressed=true], .linked):hover .halo, .reach:hover .halo { stroke: #fff6 }
}

/* Forced colors replace the sea, but not a drawing's fills, and only these letters lie on the sea. */
@media (forced-colors: active) {
  .letter { fill: CanvasText }
}
