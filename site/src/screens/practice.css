figcaption { display: flex; align-items: center; justify-content: space-between; padding-inline-end: 0.5rem }
figcaption button { flex: none }

.cone circle { fill: var(--leather); stroke: var(--chalk); stroke-width: 3 }
.cone text { fill: #fff; font: 700 26px var(--font-heading); text-anchor: middle }

.drills { margin: 0; padding-block: 0.25rem; list-style: none }

.drills li {
  display: grid;
  grid-template-columns: auto 1fr auto;
  align-items: start;
  gap: 0.15rem 0.7rem;
  margin: 0;
  padding-block: 0.85rem;
}

.drills li + li { border-top: 1px solid var(--border) }
.drills h2 { margin: 0; font-size: 1.25rem }
.drills hgroup { gap: 0 0.6rem }
.drills p { grid-column: 2 / -1; margin: 0 }
.drills a { grid-area: 1 / 3 }

.moves { grid-column: 2 / -1; display: flex; flex-wrap: wrap; align-items: center; gap: 0.25rem 0.5rem; margin-top: 0.25rem }

.numeral {
  display: grid;
  place-content: center;
  width: 1.7rem;
  height: 1.7rem;
  border-radius: 50%;
  background: var(--primary);
  color: var(--primary-foreground);
  font: 700 1.1rem var(--font-heading);
}

@media (max-width: 40rem) {
  .cone > * { scale: 1.5 }
}

@media print {
  figcaption button, .drills a, .moves, .held { display: none }
  .frame, .numeral { print-color-adjust: exact }
}
