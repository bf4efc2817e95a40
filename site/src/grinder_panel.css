.grinder { --color: var(--turmeric-deep); flex: 1 }

.area { fill: var(--turmeric); opacity: 0.14 }
.other { fill: none; stroke: var(--color); stroke-width: 1.3; opacity: 0.45 }
.bag { fill: none; stroke: var(--color); stroke-width: 2; stroke-dasharray: 5 4 }

.dust, .gate { position: absolute; top: 0; font-size: 0.7rem; pointer-events: none }
.dust { bottom: 0; left: 0; overflow: hidden; background: #8881; color: var(--muted-foreground) }
.dust span { position: absolute; top: 0.15rem; left: 0.4rem }
.gate { width: 8px; min-height: 4px; translate: -50%; border-radius: 2px; color: var(--good) }
.gate { background: color-mix(in srgb, var(--good) 45%, transparent) }
.gate span { position: absolute; bottom: 100%; left: 50%; translate: -50%; font-weight: 600; white-space: nowrap }

.key { width: 1rem; border-top: 3px solid var(--color) }
.key.faint { border-top-width: 1.3px; opacity: 0.45 }
.key.dashed { border-top: 2px dashed var(--color) }

.cross {
  --ink: linear-gradient(var(--muted-foreground) 0 0);
  width: 1rem;
  height: 1rem;
  background: var(--ink) center / 9px 1.5px no-repeat, var(--ink) center / 1.5px 9px no-repeat;
}

.measured { position: absolute; translate: -50% -50%; pointer-events: none }
