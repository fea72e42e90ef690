polygon { stroke-linejoin: round }

.face { fill: var(--skin) }
.rim { fill: none; stroke: oklch(0.88 0.09 var(--middle-hue)); stroke-width: 5 }

.triangle {
  fill: oklch(0.74 0.17 calc(var(--hue) + (var(--lower-hue) - var(--hue)) * var(--shade)));
  stroke: var(--skin);
  stroke-width: 5;
}

@media (prefers-reduced-motion: no-preference) {
  .triangle { animation: appear 0.5s }
}

@keyframes appear { from { opacity: 0 } }
