input { width: 100%; min-width: 0; font-variant-numeric: tabular-nums }

.input::after {
  content: attr(data-unit);
  padding-inline-end: 0.35rem;
  color: var(--muted-foreground);
  white-space: nowrap;
}

.input:has(:invalid) { border-color: var(--bad) }
