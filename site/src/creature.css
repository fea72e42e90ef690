.body {
  fill: var(--skin);
  stroke: oklch(0.8 0.12 var(--middle-hue));
  stroke-width: 4;
  stroke-linejoin: round;
}

.lobe {
  --lobe-hue: var(--hue);
  fill: color-mix(in oklch, oklch(0.68 0.2 var(--lobe-hue)), oklch(0.62 0.2 var(--middle-hue)) 70%);
  stroke: oklch(0.82 0.14 var(--lobe-hue));
  stroke-width: 2.5;
  stroke-linejoin: round;
}

.lower .lobe { --lobe-hue: var(--lower-hue) }
.lobe.front { fill: oklch(0.8 0.14 var(--lobe-hue)); stroke: oklch(0.95 0.05 var(--lobe-hue)) }
.lobe circle { fill: oklch(0.95 0.05 var(--lobe-hue)); stroke: none }

.plume { fill: oklch(0.7 0.18 var(--lower-hue)); stroke: oklch(0.9 0.08 var(--lower-hue)); stroke-width: 2 }
.vein { fill: none; stroke-width: 1.5; stroke-linecap: round }
.spot { fill: oklch(0.9 0.08 var(--lower-hue)) }

.face { fill: oklch(0.88 0.09 var(--hue)); stroke: oklch(0.97 0.03 var(--hue)); stroke-width: 3 }
.cheek { fill: oklch(0.75 0.16 10 / 0.55) }
.eye { fill: var(--ink); transform-box: fill-box; transform-origin: center }
.ink { fill: none; stroke: var(--ink); stroke-width: 3; stroke-linecap: round }

@media (prefers-reduced-motion: no-preference) {
  .lobe { animation: sway 2.2s ease-in-out infinite alternate }
  .happy .lobe { animation-duration: 0.9s }
  .plume { animation: nod 2.8s ease-in-out infinite alternate }
  .eye { animation: blink 6s infinite }
}

@keyframes sway { from { transform: skewX(-7deg) scaleY(0.9) } to { transform: skewX(7deg) scaleY(1.1) } }
@keyframes nod { from { transform: rotate(-5deg) } to { transform: rotate(5deg) } }
@keyframes blink { 0%, 95%, 100% { transform: none } 97.5% { transform: scaleY(0.1) } }
