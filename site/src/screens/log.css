header { display: flex; align-items: center; justify-content: space-between; gap: 0.75rem }
h2, dl, dd, p { margin: 0 }
dl { display: grid; grid-template-columns: repeat(3, 1fr); gap: 0.6rem }

/* This keeps one height and takes no width, so that the reminder never moves the ground. */
.subtitle { display: flex; align-items: center; gap: 0.5rem; height: 2rem; contain: size; line-height: 1.1 }
.subtitle :global(strong) { color: var(--foreground) }
.subtitle :global(button) { flex: none }

/* Where there's room, the choice of kind goes beside the pad, so that a laptop shows the whole ground. */
@media (width > 56rem) {
  .spread { grid-template-rows: auto 1fr }
  .spread > :global(.frame) { grid-area: 1 / 1 / span 2 }
}

/* A country scoreboard is corrugated iron, with tin numbers hung on it. */
.scoreboard {
  display: grid;
  gap: 0.5rem;
  padding: 0.8rem 1rem;
  border-radius: 12px;
  background: repeating-linear-gradient(90deg, #1b1f1d 0, #282e2b 9px, #1b1f1d 18px);
  color: var(--chalk);
  text-align: center;
}

.scoreboard h2 { text-align: start; text-transform: uppercase; overflow-wrap: anywhere; color: inherit }
.scoreboard input { width: auto; flex: none }
.scoreboard dt { font: 700 0.85rem var(--font-heading); text-transform: uppercase; letter-spacing: 0.1em; color: #c9cfc6 }

.scoreboard dd {
  margin-top: 0.2rem;
  border: 1px solid #49504b;
  border-radius: 4px;
  background: #0b0d0c;
  font: 700 3rem/1.25 var(--font-heading);
}

.total dd { color: var(--wattle) }

.shot { display: grid; align-content: center; gap: 0.4rem; min-height: 7rem; padding: 0.75rem 1rem }
.shot dt { font-size: 0.8rem; color: var(--muted-foreground) }
.shot dd { font: 700 1.3rem var(--font-heading) }

.kicks { max-height: 20rem; margin: 0; padding: 0 0.5rem 0 1rem; overflow-y: auto; list-style: none }
.kicks li { display: grid; grid-template-columns: auto minmax(0, 1fr) auto auto; align-items: center; gap: 0.15rem 0.6rem; margin: 0; padding-block: 0.35rem }
.kicks li + li { border-top: 1px solid var(--border) }
.kicks div { line-height: 1.25 }
.kicks :global(select) { grid-area: 2 / 2; justify-self: start; width: auto; max-width: 100%; height: 1.75rem; min-height: 0; padding-block: 0; font-size: 0.85rem }
.kicks small { display: block; color: var(--muted-foreground) }

.unrecorded { justify-content: space-between }
