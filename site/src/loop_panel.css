.loop { flex: 1; justify-content: space-between }
.name { color: var(--color); overflow-wrap: anywhere }
.loop hgroup .caution { color: var(--bad) }
.empty { flex: 1 }
figure { display: block; width: 100%; max-width: 44rem; margin: 0 auto }

.returning { text-align: center }
.returning strong { color: light-dark(#8f5220, #dfa571); font-size: 1.25rem }

/* Each column is centered under its part of the drawing. */
.stations { display: grid; grid-template-columns: 20% 30% 30% 20%; gap: 0; margin: 0; text-align: center }
dt, dd { margin: 0; color: var(--muted-foreground); font-size: 0.78rem; overflow-wrap: anywhere }
dt + dd { color: var(--foreground); font-size: clamp(0.75rem, 2.6vw, 1.1rem); font-weight: 700 }
dd, strong, li { font-variant-numeric: tabular-nums }
.missed dd, dd.missed { color: var(--bad); font-weight: 700 }

.passes { display: grid; gap: 0.45rem; padding-top: 0.75rem; border-top: 1px solid var(--rule) }
.bar { display: flex; height: 0.9rem; overflow: hidden; border-radius: 0.45rem }
.bar span { background: var(--color) }
ul { display: flex; flex-wrap: wrap; gap: 0 0.9rem; margin: 0; padding: 0; font-size: 0.78rem }
li { display: flex; align-items: center; gap: 0.3rem; margin: 0; color: var(--muted-foreground) }

/* The powder gets duller with each pass. */
.pass-0 { --color: #f9bf2c }
.pass-1 { --color: #dd8f1f }
.pass-2 { --color: #b06f33 }
.pass-3 { --color: #86603f }
.pass-4 { --color: #655a4e }
