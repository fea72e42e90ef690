.keypad { display: grid; grid-template-columns: repeat(6, 1fr); gap: 6px }

.keypad button {
  min-width: 0;
  height: 2.75rem;
  padding: 0;
  border: 1px solid var(--glass-edge);
  background: var(--glass);
  font-size: 1.2rem;
  font-weight: 700;
  touch-action: manipulation;
}

.keypad button:enabled:hover { background: var(--glass-edge) }
.keypad .erase { grid-column: span 2 }

.tools { display: flex; flex-wrap: wrap; align-items: center; gap: 4px }
.hint, .trial button { border-color: var(--glass-edge); background: var(--glass) }

.trial { display: flex; gap: 4px; margin-left: auto; outline: none }
.trial.open { flex: 1 0 100%; order: -1 }
.trial.open button { flex: auto; color: var(--trial) }
.trial.open + .hint { margin-left: auto }

/* The trial's buttons make a fourth row in the same height, so that the frill stays where it is. */
@media (width >= 35.5rem) {
  .keypad.short { row-gap: 3px }
  .keypad.short button { height: 2rem; min-height: 0 }
}

@media (width < 35.5rem), (height < 30rem) {
  .tools, .trial { gap: 3px }
  .tools button { padding-inline: 0.4rem; font-size: 0.9rem }
  .tools .icon { width: 2.1rem; min-width: 0; padding: 0 }
  .trial.open + .hint :global(svg) { display: none }
  .trial button { min-width: 2.75rem }
}

@media (width < 35.5rem) {
  .keypad { grid-template-columns: repeat(11, 1fr); gap: 3px }
  .keypad button { border-radius: 8px }
  .keypad .erase { grid-column: auto }
}

/* An upright phone has no height to spare, so the trial's buttons squeeze in beside the others. */
@media (22.5rem <= width < 35.5rem) {
  .trial.open { flex: auto; order: 0 }
}

@media (width >= 35.5rem) and (height < 30rem) {
  .keypad { gap: 3px }
  .keypad button { border-radius: 8px }
  .tools:has(.open) button { height: 2rem; min-height: 0; padding-block: 0; border-radius: 8px }
}
