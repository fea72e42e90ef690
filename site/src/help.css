.lessons { display: grid; grid-template-columns: repeat(auto-fit, minmax(min(100%, 19rem), 1fr)); gap: 0.75rem }
section { padding: 0.9rem 1rem; border-radius: 14px; background: var(--glass) }

h3 { margin: 0; font-size: 1.15rem; color: var(--pearl) }
section p { margin: 0.5rem 0 }
b { color: var(--cut) }

.picture { float: right; width: 7rem; margin: 0 0 0.25rem 0.75rem }
.picture :global(svg) { width: 100% }
path { stroke: var(--cut); stroke-width: 9 }
circle { fill: var(--counted) }
text { fill: var(--ink); font-size: 56px; font-weight: 700; text-anchor: middle; dominant-baseline: central }
