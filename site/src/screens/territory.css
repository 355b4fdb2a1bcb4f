.keys { display: flex; flex-wrap: wrap; padding-block: 0.35rem }
.keys :global(.legend) { padding-block: 0.25rem; padding-inline-end: 0 }
p.legend { align-items: center; gap: 0.35rem }
.earlier { fill: none; stroke: var(--chalk); stroke-width: 3; stroke-dasharray: 8 8 }

.figures { display: grid; gap: 0; margin: 0; padding-block: 0.25rem }

.figures > div {
  display: grid;
  grid-template-columns: auto 1fr;
  align-items: baseline;
  padding-block: 0.7rem;
}

.figures > div + div { border-top: 1px solid var(--border) }
dt { font-weight: 600; color: var(--foreground) }
dd { margin: 0 }
.value { font: 700 1.7rem/1.1 var(--font-heading); text-align: end }
.muted { grid-column: 1 / -1; font-size: 0.875rem }

.kinds { padding-block: 0.25rem }
