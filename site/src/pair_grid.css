.pairs :global(tr), .pairs :global(tbody tr:hover) { --row-background: var(--panel) }
.pairs :global(thead th) { background: var(--panel) }
.pairs :global(:is(th, td)), .pairs :global(th *) { white-space: normal; overflow-wrap: anywhere }

.name { display: inline-flex; align-items: center; gap: 0.5rem; font-weight: 600 }

.pair {
  display: flex;
  flex-direction: column;
  align-items: start;
  gap: 0.2rem;
  width: 100%;
  padding: 0.3rem 0.4rem;
  border: 2px solid transparent;
  border-radius: 8px;
  text-align: start;
  white-space: normal;
}

.pair:hover { background: color-mix(in srgb, var(--turmeric) 6%, var(--panel)) }
.pair[aria-current="true"] { background: color-mix(in srgb, var(--turmeric) 16%, var(--panel)) }
.best { border-color: var(--good) }
.best strong { color: var(--good); font-size: 0.78rem }

.verdict, .figures { display: flex; flex-wrap: wrap; align-items: center; gap: 0 0.4rem }
.verdict :global(.badge) { flex: 0 1 auto; height: auto; margin: 0; white-space: normal }
.figures { font-size: 0.8rem; font-variant-numeric: tabular-nums }
.figures span { white-space: nowrap }

/* The settings get equal columns, and all six fit without scrolling. */
@media (width > 48rem) {
  .pairs :global(table) { table-layout: fixed; width: 100% }
  .pairs :global(th:first-child) { width: 11% }
  .pairs :global(th + th) { padding-inline: 0.7rem }
  .pairs :global(tbody td:not(:first-child)) { padding: 0.25rem; vertical-align: top }
}

@media (48rem < width < 64rem) {
  .pair { padding-inline: 0.15rem }
  .figures, .verdict :global(.badge) { font-size: 0.7rem }
  .verdict :global(.badge) { padding-inline: 0.2rem }
}

/* At this width the table makes each row a card. It gets a tile for each setting, under its name. */
@media (width <= 48rem) {
  .pairs :global(tbody tr) { display: grid; grid-template-columns: repeat(auto-fill, minmax(8rem, 1fr)); gap: 0.4rem; align-items: stretch }
  .pairs :global(tbody tr::before), .pairs :global(tbody tr::after) { content: none }
  .pairs :global(tbody tr > :first-child) { grid-column: 1 / -1 }
  .pairs :global(tbody td) { display: flex; flex-direction: column; margin: 0; padding: 0 }
  .pairs :global(tbody td::before) { position: static; width: auto; margin: 0; white-space: normal }
  .pair { flex: 1 }
  .figures { flex-direction: column; align-items: start }
  .pair:not(.best) { border-color: var(--rule) }
}
