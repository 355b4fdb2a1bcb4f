.symbol { stroke: #12261b; stroke-width: 1.5; stroke-linejoin: round }
.symbol[data-outcome=goal] { fill: var(--wattle) }
.symbol:is([data-outcome=behind], [data-outcome=poster]) { fill: var(--chalk) }
.symbol[data-outcome=wide] { fill: #ff7a66 }
.symbol[data-outcome=short] { fill: #8fd3ff }
.icon { width: 1rem; height: 1rem; flex: none }

.zone { fill: #f4f7a8; fill-opacity: 0.22; stroke-linejoin: round }
.zone[data-zone=certain] { fill-opacity: 0.42 }
polygon.zone[data-zone=dependable] { stroke: var(--wattle); stroke-width: 4 }
.swatch { border-radius: 3px; background: #357a41 }

.flight { stroke: var(--chalk); stroke-width: 1.5; stroke-linecap: round; opacity: 0.3 }
.goal-face { fill: var(--chalk); opacity: 0.22 }
.ball circle { fill: rgb(0 0 0 / 0.2); stroke: var(--chalk); stroke-width: 2.5 }
.ball ellipse { fill: var(--leather); stroke: #5e1210; stroke-width: 1.5 }
.ball path { stroke: var(--chalk); stroke-width: 1.5 }

@media (max-width: 40rem) {
  .symbol path, .ball > * { scale: 1.5 }
  .icon .symbol path { scale: 1 }
}
