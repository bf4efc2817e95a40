.fields { display: grid; grid-template-columns: 1fr 1fr; gap: 0.6rem 0.75rem; align-items: end }
label { min-width: 0; font-size: 0.82rem }
.feed { grid-column: span 2 }

@media (width >= 40rem) {
  .fields { grid-template: auto auto / repeat(3, 1fr); grid-auto-flow: column }
  .feed { grid-area: span 2 / auto; align-self: start }
}
