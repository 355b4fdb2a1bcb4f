.choice { display: flex; flex-wrap: wrap; align-items: center; gap: 0 0.75rem; margin-bottom: -0.75rem; padding: 0.4rem 0.75rem; border-radius: 12px }
.choice label { display: flex; align-items: center; gap: 0.75rem; min-width: 0; margin: 0; white-space: nowrap }
.choice :global(select) { width: auto; min-width: 0; font-weight: 600 }
.choice small { color: var(--muted-foreground) }

/* The prompt keeps one height, so that the ground never moves between two taps. */
.prompt { display: flex; align-items: center; gap: 0.75rem; height: 3rem; padding-inline: 1rem }
.prompt p { flex: 1; margin: 0; line-height: 1.2; color: var(--chalk) }
.prompt strong { margin-inline-end: 0.25rem; font: 700 1.2rem var(--font-heading); color: var(--wattle) }
.prompt button { flex: none }

@media (max-width: 70rem) {
  .prompt { height: 4.5rem }
  .prompt span { display: block; font-size: 0.85rem }
}

/* A phone has no room for the hint beside two buttons, so it goes under them. */
@media (max-width: 32rem) {
  .prompt { display: grid; grid-template: 3rem 2.25rem / 1fr auto auto; gap: 0; height: 5.75rem; padding: 0.25rem 0.75rem }
  .prompt p { display: contents }
  .prompt strong { line-height: 1.1 }
  .prompt span { grid-area: 2 / 1 / auto / -1; align-self: start }
  .prompt button { margin-inline-start: 0.5rem }
}

#pad { cursor: crosshair; touch-action: manipulation; -webkit-tap-highlight-color: transparent }
#pad :global(svg) { display: block; width: 100%; user-select: none }
#pad:focus-visible { outline: 3px solid var(--wattle); outline-offset: -3px }
.closed #pad { cursor: not-allowed; opacity: 0.5 }

.cursor { fill: none; stroke: var(--chalk); stroke-width: 3 }
line.flight.preview { stroke-width: 3; stroke-dasharray: 2 9; opacity: 1 }
line.flight.latest { stroke: var(--wattle); stroke-width: 4; stroke-dasharray: 1; opacity: 1 }

@media (prefers-reduced-motion: no-preference) {
  .latest { animation: fly 0.45s ease-out }
}

@keyframes fly { from { stroke-dashoffset: 1 } }
