@import "stet/look";

@palette { color: #b92b27; gray: warm }

:root {
  --radius: 8px;
  --font-heading: "Avenir Next Condensed", "Roboto Condensed", "Arial Narrow",
    "Liberation Sans Narrow", sans-serif-condensed, sans-serif;
  --paper: light-dark(#f7f2e6, #171a16);
  --gum: #17382a;
  --chalk: #fffdf4;
  --wattle: #ffd23f;
  --leather: #d6362f;
}

body, .shell { background: var(--paper) }

h1, h2, h3 { font-family: var(--font-heading); font-weight: 700; letter-spacing: 0 }
h1 { font-size: 2rem }
h2 { font-size: 1.4rem }

main.flow { max-width: 76rem }

/* Most screens have the ground on one side, and what it means on the other. */
.spread {
  display: grid;
  grid-template-columns: minmax(0, 1.75fr) minmax(19rem, 1fr);
  gap: 1.25rem;
  align-items: start;
}

@media (max-width: 56rem) {
  .spread { grid-template-columns: minmax(0, 1fr) }
}

.kind-bar { display: flex; align-items: center; gap: 0.75rem }
.kind-bar select { width: auto; min-width: 0; font-weight: 600 }

figure { margin: 0 }

.frame {
  overflow: hidden;
  border-radius: 12px;
  background: var(--gum);
  color: var(--chalk);
  box-shadow: 0 2px 12px rgb(0 0 0 / 0.18);
}

.frame > svg { display: block; width: 100%; user-select: none }

.legend {
  display: flex;
  flex-wrap: wrap;
  gap: 0.25rem 1rem;
  margin: 0;
  padding: 0.6rem 1rem;
  font-size: 0.85rem;
  list-style: none;
}

.legend li { display: flex; align-items: center; gap: 0.35rem; margin: 0 }
.legend svg { width: 1rem; height: 1rem }

hgroup { display: flex; flex-wrap: wrap; align-items: baseline; gap: 0 0.9rem }
