.panel { width: min(56rem, 100vw - 1rem); max-width: none; max-height: calc(100dvh - 1.5rem); background: #0c1a2b }

header { display: flex; align-items: center; justify-content: space-between; margin: 0 }
h2 { margin: 0; font-size: 1.6rem }
.stack { --gap: 0.6rem; margin-top: 0.25rem }
