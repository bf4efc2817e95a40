.fields { display: grid; grid-template-columns: 1fr 1fr; gap: 0.6rem 0.75rem; align-items: end }
label { min-width: 0; font-size: 0.82rem }

@media (width >= 40rem) {
  .fields { grid-template: auto auto / repeat(3, 1fr); grid-auto-flow: column }
}
