.place { display: flex; gap: 0.3rem }
.place :global(.input) { width: 5.3rem; height: 2rem; min-height: 0; gap: 0.2rem }
.place :global(input) { min-height: 0; padding-block: 0 }
button { padding-inline: 0.3rem; font-size: 0.75rem }
