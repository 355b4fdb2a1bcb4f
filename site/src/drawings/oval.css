.paddock { fill: #b8a566 }
.tree { fill: #6c7f4c; stroke: #5b6e40; stroke-width: 5 }
.windows { fill: #22303a; opacity: 0.7 }
.fence { fill: #2f6b3a; stroke: #efe9d6; stroke-width: 4 }
.grass { fill: #357a41 }
.stripe { fill: #3a8247 }
.boundary { stroke: var(--chalk); stroke-width: 3 }
.line { fill: none; stroke: var(--chalk); stroke-width: 2.5; opacity: 0.7 }
.post { stroke: var(--chalk); stroke-width: 5; stroke-linecap: round }

.fifty {
  fill: var(--chalk);
  opacity: 0.7;
  font: 700 34px var(--font-heading);
  text-anchor: middle;
}

.thumbnail { background: #357a41 }
.thumbnail .line { stroke-width: 5 }
