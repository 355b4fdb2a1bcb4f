.hills, .silos { fill: #33493f }
.turf { fill: #24532f }
.mouth { fill: var(--chalk); opacity: 0.1 }
.post { stroke: var(--chalk); stroke-width: 2; stroke-linecap: round }
.padding { stroke: var(--leather); stroke-width: 3.2 }
.scatter { fill: var(--wattle); fill-opacity: 0.22; stroke: var(--wattle); stroke-width: 0.6 }

text {
  fill: var(--chalk);
  font: 700 6px var(--font-heading);
  letter-spacing: 0.6px;
  text-anchor: middle;
}

@media (max-width: 40rem) {
  text { font-size: 8px }
}
