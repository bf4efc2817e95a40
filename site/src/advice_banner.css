/* It has room for its longest message, so that the charts below stay still during a drag. */
.advice {
  --tone: var(--bad);
  display: grid;
  grid-template-columns: auto 1fr auto;
  align-content: center;
  align-items: center;
  gap: 0.3rem 0.6rem;
  min-height: 3.5rem;
  padding: 0.3rem 1.25rem;
  border: 1px solid color-mix(in srgb, var(--tone) 30%, var(--panel));
  border-radius: 14px;
  background: color-mix(in srgb, var(--tone) 9%, var(--panel));
  color: var(--tone);
  outline: none;
}

.advice.is-good { --tone: var(--good) }
p { max-width: none; margin: 0; color: var(--foreground); overflow-wrap: anywhere }
strong { color: var(--tone); font-size: 1.05rem }
.guess { font-weight: 600 }

@media (width < 60rem) {
  .advice { min-height: 4.5rem }
}

@media (width < 40rem) {
  .advice { grid-template-columns: auto 1fr; min-height: 7.25rem; padding-inline: 0.85rem }
  button { grid-column: 2; justify-self: start }
}

/* The warning about dust takes more lines as the page narrows. */
@media (width < 68rem) { .may-warn { min-height: 4.75rem } }
@media (width < 60rem) { .may-warn { min-height: 6rem } }
@media (width < 44rem) { .may-warn { min-height: 7.25rem } }
@media (width < 40rem) { .may-warn { min-height: 9.25rem } }
@media (width < 24rem) { .may-warn { min-height: 11rem } }
