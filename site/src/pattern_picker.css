.picker { display: grid; grid-template-columns: minmax(0, 1fr); align-content: start; gap: 0.35rem }
.picker :global(input) { width: 100% }
label { --mark: 0.85rem; display: flex; align-items: center; gap: 0.4rem }
.option { display: grid; padding-block: 0.25rem }
.option small { color: var(--muted-foreground) }
.credit { color: var(--muted-foreground); font-size: 0.875rem; overflow-wrap: anywhere }
