.input { flex: none; width: 5.4rem; height: 2rem; min-height: 0 }
.input:has(:invalid) { border-color: var(--bad) }
input { width: 100%; min-width: 0; min-height: 0; padding-block: 0 }
