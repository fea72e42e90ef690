.scenery { position: fixed; inset: 0; z-index: -1; overflow: hidden; pointer-events: none }

svg { position: absolute; bottom: 0; width: 100%; height: 62% }
path { fill: var(--surface); opacity: 0.22 }

span {
  position: absolute;
  top: 100%;
  aspect-ratio: 1;
  border: 1px solid #fff3;
  border-radius: 50%;
  background: radial-gradient(circle at 30% 30%, #fff5, transparent 60%);
}

@media (prefers-reduced-motion: no-preference) {
  span { animation: rise linear infinite }
}

@keyframes rise { to { transform: translate(30px, -105vh) } }

/* Forced colors would draw the bubbles in the color of the letters that they pass behind. */
@media (forced-colors: active) {
  .scenery { display: none }
}
