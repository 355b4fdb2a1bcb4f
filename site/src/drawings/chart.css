svg {
  display: block;
  width: calc(100% - 2rem);
  height: 20rem;
  margin: 1rem 0 1.5rem 2rem;
  overflow: visible;
}

.accuracy { color: light-dark(#b92b27, #ff8577) }
.goals { color: light-dark(#a07c10, #e8c14a) }
.distance { color: light-dark(#d3e4cd, #2d4433) }

g line { stroke: currentColor; stroke-width: 3; stroke-linecap: round }
g circle { fill: currentColor }
.goals line { stroke-width: 2; stroke-dasharray: 2 6 }
line.distance { stroke: currentColor }
.grid { stroke: var(--border) }

text { fill: var(--muted-foreground); font-size: 0.75rem; text-anchor: middle }
.scale { text-anchor: end }

.legend { padding: 0 }
.key { width: 1.25rem; border-top: 3px solid }
.key.goals { border-top-style: dotted }
.key.distance { width: 0.8rem; border-top-width: 0.8rem }

@media (max-width: 40rem) {
  svg { height: 12rem }
  .day:nth-of-type(odd) { display: none }
}
