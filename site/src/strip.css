.strip {
  display: grid;
  grid-template-columns: repeat(auto-fit, minmax(1.45rem, 1fr));
  row-gap: 0.4rem;
  width: 100%;
  max-width: calc(var(--beats) * var(--cell, 2.5rem));
  margin: 0;
  padding: 0;
  list-style: none;
}
/* A line never breaks between a beat and its and. */
.strip.with-ands {
  grid-template-columns: repeat(auto-fit, minmax(1.45rem, 1fr) minmax(1.45rem, 1fr));
  max-width: calc(var(--beats) * var(--cell, 2.5rem) * 1.5);
}
li {
  position: relative;
  display: grid;
  justify-items: center;
  margin: 0;
  padding-block: 0.25rem 0.1rem;
  border-radius: 0.35rem;
}
li.start { background: var(--secondary) }
.count { color: var(--muted-foreground); font-size: 0.72rem; font-variant-numeric: tabular-nums }
.on_and .count { font-size: 0.62rem; line-height: 1.75 }
.start .count { color: var(--foreground); font-weight: 700 }

.mark { display: inline-grid; place-items: center; width: var(--mark, 20px); aspect-ratio: 1 }
.mark::before { content: ""; box-sizing: border-box; aspect-ratio: 1; border-radius: 50% }
.mark.accented::before { width: 100%; background: var(--voice) }
.mark.soft::before { width: 12px; border: 2px solid var(--voice) }
.mark.silent::before { width: 4px; background: var(--input) }
.mark.on_and::before { border-radius: 1px; rotate: 45deg; scale: 0.68 }
.mark.on_and:not(.accented)::before { scale: 0.8 }
.mark::before { print-color-adjust: exact }

/* Forced colors take away any background that isn't one of the system's own colors. */
@media (forced-colors: active) {
  .mark.accented::before, .mark.silent::before { background: CanvasText }
}

.legend, .legend > span { display: flex; align-items: center; gap: 0.3rem }
.legend { --mark: 16px; gap: 1rem; color: var(--muted-foreground); font-size: 0.85rem }

/* A long pattern breaks after twelve beats, where a compás would, or after six with their ands. */
@media (max-width: 36rem) {
  .strip { grid-template-columns: repeat(min(var(--beats), 12), minmax(0, 1fr)) }
  .strip.with-ands { grid-template-columns: repeat(min(var(--beats) * 2, 12), minmax(0, 1fr)) }
}
