.keypad { display: grid; grid-template-columns: repeat(6, 1fr); gap: 6px }

.keypad button {
  min-width: 0;
  height: 2.75rem;
  padding: 0;
  border: 1px solid var(--glass-edge);
  background: var(--glass);
  font-size: 1.2rem;
  font-weight: 700;
  touch-action: manipulation;
}

.keypad button:enabled:hover { background: var(--glass-edge) }
.keypad .erase { grid-column: span 2 }

.tools { display: flex; flex-wrap: wrap; align-items: center; gap: 4px }
.hint, .trial button { border-color: var(--glass-edge); background: var(--glass) }

.trial { display: flex; gap: 4px; margin-left: auto; outline: none }
.trial.open { flex: 1 0 100%; order: -1 }
.trial.open button { flex: auto; color: var(--trial) }
.trial.open + .hint { margin-left: auto }
