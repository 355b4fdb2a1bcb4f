.ladder { padding-block: 0.25rem }
.ladder a { font-weight: 600 }

.gallery {
  display: grid;
  grid-template-columns: repeat(auto-fill, minmax(min(12.5rem, 45%), 1fr));
  gap: 0.75rem;
}

.gallery a { color: var(--chalk); text-decoration: none }
.gallery a:hover { outline: 3px solid var(--wattle) }
.gallery span { display: flex; justify-content: space-between; align-items: baseline; gap: 0.5rem; padding: 0.5rem 0.75rem }
.gallery strong { font: 700 1.1rem var(--font-heading); overflow-wrap: anywhere }
.gallery small { flex: none; color: inherit }
