.sieve-test { width: min(44rem, 100vw - 1.5rem); max-width: none; background: var(--panel) }
.sides { display: grid; gap: 1rem 1.5rem; align-items: center }
label { align-self: start }
textarea { min-height: 10rem; max-height: 22rem; font-family: ui-monospace, monospace; tab-size: 10 }

ul { display: grid; grid-template-columns: auto 1fr auto auto; gap: 0 0.7rem; margin: 0; padding: 0 }

li {
  display: grid;
  grid-column: 1 / -1;
  grid-template-columns: subgrid;
  align-items: end;
  margin: 0;
  font-size: 0.82rem;
  font-variant-numeric: tabular-nums;
  text-align: right;
}

.tray {
  display: flex;
  align-items: end;
  height: 1.7rem;
  border-inline: 4px solid #b08d4a;
  border-bottom: 2px dotted #b08d4a;
  background: #b08d4a18;
}

li:last-child .tray { border-bottom: 4px solid #b08d4a; border-radius: 0 0 8px 8px }
.heap { flex: 1; border-radius: 50% 50% 0 0 / 100% 100% 0 0; background: var(--turmeric) }
.share { color: var(--muted-foreground) }
.total { margin-top: 0.4rem; font-size: 0.82rem; font-weight: 600; text-align: right }

@media (width >= 40rem) {
  .sides { grid-template-columns: 19rem 1fr }
  textarea { min-height: 17.5rem }
}
