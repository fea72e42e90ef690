.polygon { display: block; width: 100%; touch-action: none; user-select: none; -webkit-user-select: none }

path, polyline { fill: none; stroke-linecap: round }

.thread { stroke: #b9b2f5; stroke-opacity: 0.4; stroke-width: 1.5; stroke-dasharray: 2 5 }
.thread.near { stroke: var(--chosen); stroke-opacity: 1; stroke-width: 2.5 }
.chosen { stroke: var(--chosen); stroke-opacity: 0.6; stroke-width: 15; pointer-events: none }
.knife { stroke: var(--cut); stroke-width: 4; stroke-dasharray: 1 9; pointer-events: none }

.cut:not(.fixed) { cursor: pointer }
.edge { stroke: var(--skin); stroke-width: 10 }
.line { stroke: var(--cut); stroke-width: 4 }

/* These dashes are fractions of the cut's length. */
.cut.pencil .line { stroke: var(--trial); stroke-linecap: butt; stroke-dasharray: 0.06 0.04; animation: none }

@media (hover: hover) {
  .cut:not(.fixed):hover .line { stroke: var(--wrong) }
}

@media (prefers-reduced-motion: no-preference) {
  .cut path { stroke-dasharray: 1; animation: slice 0.25s ease-out }
}

@keyframes slice { from { stroke-dashoffset: 1 } }
