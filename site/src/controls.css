.keypad { display: grid; grid-template-columns: repeat(6, 1fr); gap: 6px }

.keypad button {
  min-width: 0;
  height: 2.75rem;
  padding: 0;
  border: 1px solid var(--glass-edge);
  background: var(--glass);
  font-size: 1.2rem;
  font-weight: 700;
  touch-action: manipulation;
}

.keypad button:enabled:hover { background: var(--glass-edge) }
.keypad .erase { grid-column: span 2 }

.tools { display: flex; align-items: center; gap: 4px }
.hint { margin-left: auto; border-color: var(--glass-edge); background: var(--glass) }

@media (width < 36rem) {
  .keypad { grid-template-columns: repeat(11, 1fr); gap: 3px }
  .keypad button { border-radius: 8px }
  .keypad .erase { grid-column: auto }
}

@media (width >= 36rem) and (height < 30rem) {
  .keypad { gap: 3px }
  .keypad button { border-radius: 8px }
}
