.fields { display: grid; grid-template-columns: 1fr 1fr; gap: 0.75rem; align-items: end }
label { min-width: 0; font-size: 0.82rem }
input { width: 100%; min-width: 0; font-variant-numeric: tabular-nums }
.input:has(:invalid) { border-color: var(--bad) }
