.shell > header { background: var(--gum); border-bottom: 3px solid var(--wattle) }
.brand { font: 700 1.3rem var(--font-heading); text-transform: uppercase; letter-spacing: 0.04em }
.brand img { width: 1.6rem; height: 1.6rem }
nav a { color: #d5e2d6 }
nav a :global(svg) { color: inherit }
nav a[aria-current] { background: rgb(255 255 255 / 0.14); color: var(--wattle) }

main.flow { padding-top: 0.75rem; --gap: 0.75rem }

.sample {
  display: flex;
  align-items: center;
  justify-content: space-between;
  gap: 0.75rem;
  max-width: none;
  margin: 0 0 0.75rem;
  padding: 0.25rem 0.25rem 0.25rem 0.9rem;
  border-radius: var(--radius);
  background: light-dark(#ffe9a3, #463a10);
  line-height: 1.25;
}

.sample button { flex: none }

.heading {
  display: grid;
  grid-template-columns: auto 1fr minmax(0, auto) auto;
  align-items: center;
  gap: 0 0.5rem;
}

.heading p { margin: 0.4rem 0 0 0.4rem }
.heading select { width: 100%; font-weight: 600; text-overflow: ellipsis }

@media (max-width: 56rem) {
  .heading { grid-template-columns: 1fr minmax(0, auto) auto }
  .heading p { grid-area: 2 / 1 / auto / -1; margin: 0 }
}

@media print {
  .sample, .heading :is(select, button) { display: none }
}
