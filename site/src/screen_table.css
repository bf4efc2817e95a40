.comparison { --background: var(--panel) }
.name { display: inline-flex; align-items: center; gap: 0.5rem; font-weight: 600 }
.missed { color: var(--bad); font-weight: 700 }
