.shell > header { background: var(--gum); border-bottom: 3px solid var(--wattle) }
.brand { font: 700 1.3rem var(--font-heading); text-transform: uppercase; letter-spacing: 0.04em }
.brand img { width: 1.6rem; height: 1.6rem }
nav a { color: #d5e2d6 }
nav a[aria-current] { background: rgb(255 255 255 / 0.14); color: var(--wattle) }
select { width: auto; max-width: 100%; font-weight: 600 }
nav a :global(svg) { color: inherit }
main.flow { padding-top: 1.1rem; --gap: 1rem }
hgroup { display: flex; flex-wrap: wrap; align-items: baseline; gap: 0 0.9rem }
