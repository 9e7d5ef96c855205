.pickers, .findings { display: grid; grid-template-columns: 1fr 1fr; gap: 0.75rem 1.5rem }
output strong { display: inline-block; min-width: 3.3ch }

.findings { grid-template-columns: repeat(auto-fit, minmax(0, 1fr)); gap: 0.75rem }
.findings > div { padding: 0.7rem 1rem; border-radius: var(--radius) }
.shared_accent { background: var(--shared-accent) }
.gap { border: 1.5px dashed var(--input) }
.gap.on_and { border-style: dotted }
@media (forced-colors: active) {
  .shared_accent { border: 3px solid Highlight }
  .gap { border-width: 3px }
}
dt { color: inherit; font-size: 0.85rem; font-weight: 600 }
dd { margin: 0 }
dd.muted { color: inherit; font-size: 0.85rem }
.total { font-family: var(--font-heading); font-size: 2rem; line-height: 1.15 }

/* With no room for the dial at their side, the figures go above it. */
@media (max-width: 50rem) {
  .stage { gap: 1rem }
  .stage > .stack { display: contents }
  .stage > :global(.dial), .stage :global(.player), .stage :global(.score) { order: 1 }
}
@media (max-width: 36rem) {
  .pickers, .findings { grid-template-columns: minmax(0, 1fr) }
  .stepper { gap: 0.5rem }
  .findings { gap: 0.4rem }
  .findings > div { display: grid; grid-template-columns: minmax(0, 1fr) auto; gap: 0 1rem; padding-block: 0.45rem }
  .total { grid-area: 1 / 2 / 3 }
}
