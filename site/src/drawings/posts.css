.hills, .silos { fill: #33493f }
.turf { fill: #24532f }
.mouth { fill: var(--chalk); opacity: 0.1 }
.post { stroke: var(--chalk); stroke-width: 2; stroke-linecap: round }
.padding { stroke: var(--leather); stroke-width: 3.2 }
.scatter { fill: var(--wattle); fill-opacity: 0.22; stroke: var(--wattle); stroke-width: 0.6 }

text {
  fill: var(--chalk);
  font: 700 6px var(--font-heading);
  letter-spacing: 0.6px;
  text-anchor: middle;
}

@media (max-width: 40rem) {
  text { font-size: 8px }
}

.sight { stroke: var(--wattle); stroke-width: 0.6; stroke-dasharray: 2 1.5 }
.legs { stroke: #14181c; stroke-width: 1.8 }
.coat { fill: var(--chalk) }
.face { fill: #d9a47c }
.flag { fill: var(--chalk); stroke: var(--chalk); stroke-width: 0.9; stroke-linejoin: round }

@media (prefers-reduced-motion: no-preference) {
  .flag { animation: wave 0.35s ease-in-out 4 alternate }
}

@keyframes wave { to { rotate: -55deg } }
