.depth { padding: 0.7rem 0.8rem 0.8rem; border-radius: 14px; background: linear-gradient(100deg, var(--surface), var(--water)) }

h3 { margin: 0 0 0.5rem; font-size: 1.1rem; color: white }
h3 small { margin-left: 0.4rem; font: 0.85rem var(--font-sans); color: #e3eff3 }

ul { display: grid; grid-template-columns: repeat(4, 1fr); gap: 0.5rem; margin: 0; padding: 0; list-style: none }
li { margin: 0 }

a {
  display: flex;
  align-items: center;
  gap: 0.6rem;
  height: 100%;
  padding: 0.45rem 0.6rem;
  border: 2px solid transparent;
  border-radius: 12px;
  background: #0004;
  color: white;
  line-height: 1.2;
  text-decoration: none;
}

a:hover { background: #0007 }
a[aria-current] { border-color: var(--chosen) }
a small { display: block; margin-top: 0.15rem; color: #c9d8e2 }
svg { flex: none; width: 3.5rem }
svg :global(.rim) { stroke-width: 10 }

@media (width < 48rem) {
  ul { grid-template-columns: 1fr 1fr }
  h3 small { display: block; margin-left: 0 }
  svg { width: 2.6rem }
}

@media (width < 24rem) {
  ul { grid-template-columns: 1fr }
}

/* The look leaves a current link its own colors, and these would be white on white. */
@media (forced-colors: active) {
  a[aria-current] { forced-color-adjust: auto; border: 5px double }
}
