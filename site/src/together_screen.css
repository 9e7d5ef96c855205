.pickers, .findings { display: grid; grid-template-columns: 1fr 1fr; gap: 0.75rem 1.5rem }
output strong { display: inline-block; min-width: 2ch }

.findings { grid-template-columns: repeat(auto-fit, minmax(0, 1fr)); gap: 0.75rem }
.findings > div { padding: 0.7rem 1rem; border-radius: var(--radius) }
.shared_accent { background: var(--shared-accent) }
.gap { border: 1.5px dashed var(--input) }
.gap.on_and { border-style: dotted }
dt { color: inherit; font-size: 0.85rem; font-weight: 600 }
dd { margin: 0 }
dd.muted { color: inherit; font-size: 0.85rem }
.total { font-family: var(--font-heading); font-size: 2rem; line-height: 1.15 }

@media (max-width: 36rem) {
  .pickers, .findings { grid-template-columns: minmax(0, 1fr) }
}
