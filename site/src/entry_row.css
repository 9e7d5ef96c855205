.entry { display: flex; flex-wrap: wrap; align-items: center; gap: 0.5rem 1.5rem }
.words { flex: 0 1 16rem; min-width: 0; overflow-wrap: anywhere }
.entry > :global(.strip) { flex: 1 1 calc(var(--beats) * 1.5rem) }
h3 { font-size: 1.15rem }
h3 a { color: inherit; text-decoration: none }
h3 a:hover { color: var(--primary-text); text-decoration: underline }
.credit { color: var(--muted-foreground); font-size: 0.875rem }
