.screens { flex: 1 }
.editing { display: flex; flex: 1; flex-direction: column; gap: inherit; margin: 0; padding: 0 }

.screens :global([role="tablist"]) { flex-wrap: wrap; gap: 0 1rem; margin: 0 }
.screens :global([role="tab"]) { gap: 0.35rem; min-height: 2rem; font-size: 0.85rem }

.other { fill: none; stroke: var(--color); stroke-width: 1.3; opacity: 0.55 }
.heap { fill: var(--color) }
.to-the-bag { --color: light-dark(#fbd779, #8d6a1c) }
.going-around { --color: light-dark(#d9b596, #5c3b22) }
