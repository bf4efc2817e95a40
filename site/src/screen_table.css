.comparison :global(tr) { --row-background: var(--panel) }
.comparison :global(thead th) { background: var(--panel) }
.comparison :global(tbody tr:hover) { --row-background: color-mix(in srgb, var(--turmeric) 6%, var(--panel)) }

.comparison :global(tbody tr:has([aria-current="true"])) {
  --row-background: color-mix(in srgb, var(--turmeric) 13%, var(--panel));
}

.name { display: inline-flex; align-items: center; gap: 0.5rem; font-weight: 600 }
.missed { color: var(--bad); font-weight: 700 }
