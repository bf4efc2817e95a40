.chart { display: grid; flex: 1; padding: 0.9rem 0.6rem 1.3rem 2.3rem; user-select: none }
.plot { position: relative; min-height: 12rem }

svg { position: absolute; inset: 0; width: 100%; height: 100%; overflow: visible; pointer-events: none }
svg { touch-action: none }
svg :global(path) { vector-effect: non-scaling-stroke; stroke-linejoin: round }

.size-mark, .share-mark { position: absolute; color: var(--muted-foreground); font-size: 0.7rem }
.size-mark { inset-block: 0; border-left: 1px solid var(--rule) }
.share-mark { inset-inline: 0; border-top: 1px solid var(--rule) }
.size-mark span { position: absolute; top: 100%; translate: -50% 0.4rem }
.share-mark span { position: absolute; right: 100%; translate: -0.4rem -50% }

@media (width < 40rem) {
  .size-mark { font-size: 0.62rem }
}
