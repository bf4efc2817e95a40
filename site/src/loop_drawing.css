svg { display: block; width: 100% }
path { stroke-linejoin: round }

.stream, .grains, .arrow, .root, .weave, .rim { fill: none }
.grains, .arrow, .root, .furrow { stroke-linecap: round }

.fed .stream { stroke: #e2a75b }
.ground .stream { stroke: #e89a1c }
.bagged .stream { stroke: #f9bf2c }
.returned .stream { stroke: var(--reground) }
.arrow { stroke: var(--reground); stroke-width: 2 }

/* Every pattern of dashes adds up to 60, so that the animation repeats without a jump. */
.grains { animation: flow 1.6s linear infinite }
.grains:nth-child(odd) { animation-duration: 2s }
.fed .grains { stroke: #9a5a1c; stroke-width: 5; stroke-dasharray: 9 19 5 27 }
.ground .grains { stroke: #ffe08a; stroke-width: 2; stroke-dasharray: 0 9 0 14 0 7 }
.ground .grains:nth-child(odd) { stroke: #8a4d16; stroke-width: 4; stroke-dasharray: 0 23 0 37 }
.bagged .grains { stroke: #fff3c9; stroke-width: 2; stroke-dasharray: 0 9 0 14 0 7 }
.returned .grains { stroke: #5f330e; stroke-width: 4; stroke-dasharray: 0 13 0 26 0 21 }

.root { stroke: #d98a2b; stroke-width: 11 }
.root.behind { stroke: #a8611d }
.wicker { fill: #c9a066; stroke: #86602d; stroke-width: 2 }
.weave { stroke: #86602d; stroke-width: 1.5; opacity: 0.55 }

.housing { fill: light-dark(#4a4238, #6d6356) }
.overloaded .housing { fill: #d23b30 }
.stone { fill: #cfc7b8 }
.furrow { stroke: #877d6d; stroke-width: 2.2 }
.turning { animation: turn 9s linear infinite }

.cloth { fill: color-mix(in srgb, var(--color) 10%, var(--panel)) }
.wire { stroke: var(--color); stroke-width: 1.3; opacity: 0.7 }
.rim { stroke: var(--color); stroke-width: 8 }
.shaking { animation: shake 0.5s ease-in-out infinite alternate }

.sack { fill: #efe2c4; stroke: #a58d5c; stroke-width: 2 }
.heap { fill: var(--turmeric) }
.leaf { fill: #fff8e4 }

@keyframes flow { to { stroke-dashoffset: -60 } }
@keyframes turn { to { rotate: 360deg } }
@keyframes shake { from { rotate: -2deg } to { rotate: 2deg } }

@media (prefers-reduced-motion) {
  .grains, .turning, .shaking { animation: none }
}
