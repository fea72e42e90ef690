.strikes { display: flex; flex-wrap: wrap; align-items: center; align-content: center; gap: 3px; outline: none }
span { margin-right: 0.25rem; font-size: 0.85rem; color: var(--struck) }

/* The stroke slants, since a level one makes a 1 or a 3 hard to read. */
button {
  width: 2rem;
  height: 2rem;
  min-width: 0;
  min-height: 0;
  padding: 0;
  border-radius: 8px;
  background: linear-gradient(to top left, transparent 47.5%, #f5b8e499 0 52.5%, transparent 0) var(--glass);
  font-size: 1rem;
  font-weight: 700;
  color: white;
}

button:enabled:hover { background-color: var(--glass-edge) }

/* They can't be lifted in a trial, but still have to be read. */
button:disabled { opacity: 1; background-color: transparent }
