.screens { flex: 1 }

.other { fill: none; stroke: var(--color); stroke-width: 1.3; opacity: 0.55 }
.heap { fill: var(--color) }
.to-the-bag { --color: light-dark(#fbd779, #8d6a1c) }
.going-around { --color: light-dark(#d9b596, #5c3b22) }
