.panel { width: min(56rem, 100vw - 1rem); max-width: none; max-height: calc(100dvh - 1.5rem); background: #0c1a2b }

header { display: flex; align-items: center; justify-content: space-between; margin: 0 }
h2 { margin: 0; font: 700 1.6rem var(--font-heading) }
.stack { --gap: 0.6rem; margin-top: 0.6rem }
