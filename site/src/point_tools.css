.input { flex: none; width: 5.3rem; height: 2rem; min-height: 0 }
.input:has(:invalid) { border-color: var(--bad) }
input { width: 100%; min-width: 0; min-height: 0; padding-block: 0 }
button { padding-inline: 0.3rem; font-size: 0.75rem }
