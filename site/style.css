@import "stet/look";

@palette { color: #b86a00; gray: warm; buttons: ink }

:root {
  --font-heading: "Iowan Old Style", "Palatino Linotype", Palatino, Georgia, serif;
  --paper: light-dark(#faf4e6, #17130e);
  --panel: light-dark(#fffdf8, #211c15);
  --rule: light-dark(#e9dfc9, #3a3226);
  --turmeric: #f2a912;
  --turmeric-deep: light-dark(#b86a00, #f2b43c);
  --reground: light-dark(#b5733a, #a8693a);
  --good: light-dark(#23703c, #7fd39a);
  --bad: light-dark(#b3261e, #ff9288);
}

body { background: var(--paper) }

/* Each screen has one color, wherever it appears. */
.screen-0 { --color: light-dark(#7a52b3, #b99af0) }
.screen-1 { --color: light-dark(#0b7d73, #45c9bb) }
.screen-2 { --color: light-dark(#2a66c0, #7fb0f7) }
.screen-3 { --color: light-dark(#c03b78, #f58ab9) }
.screen-4 { --color: light-dark(#687a14, #b5c955) }
.screen-5 { --color: light-dark(#c6481c, #fa946c) }
.screen-6 { --color: light-dark(#55626f, #aebac6) }
.screen-7 { --color: light-dark(#7d4f2b, #d2a57f) }

.swatch {
  display: inline-block;
  flex: none;
  width: 0.7em;
  height: 0.7em;
  border-radius: 50%;
  background: var(--color);
}

.legend {
  position: absolute;
  top: 50%;
  right: 0.3rem;
  translate: 0 -50%;
  margin: 0;
  padding: 0.25rem 0.4rem;
  border-radius: 6px;
  background: color-mix(in srgb, var(--panel) 85%, transparent);
  font-size: 0.72rem;
  pointer-events: none;
}

.legend li { display: flex; align-items: center; gap: 0.35rem; margin: 0 }

.panel {
  display: flex;
  flex-direction: column;
  gap: 0.5rem;
  min-width: 0;
  padding: 0.85rem 1.25rem;
  border: 1px solid var(--rule);
  border-radius: 14px;
  background: var(--panel);
  break-inside: avoid;
}

.panel > header {
  display: flex;
  flex-wrap: wrap;
  align-items: start;
  justify-content: space-between;
  gap: 0.5rem 1rem;
}

.panel > header .row { --gap: 0.3rem }
.panel [role="tablist"] { flex-wrap: wrap; gap: 0 1rem; margin: 0 }
.panel [role="tab"] { gap: 0.35rem; min-height: 2rem; font-size: 0.85rem }
.panel .editing { display: flex; flex: 1; flex-direction: column; gap: inherit; margin: 0; padding: 0 }
.panel h2 { font-size: 1.2rem; overflow-wrap: anywhere }
.panel hgroup { gap: 0 }
.panel hgroup p, .hint { color: var(--muted-foreground); font-size: 0.82rem }

@media (width < 40rem) {
  .panel { padding: 0.85rem }
}
