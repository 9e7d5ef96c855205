.score {
  --mark: min(20px, 100%);
  display: grid;
  grid-template-columns: repeat(var(--columns), minmax(0, 5.75rem));
  gap: 0.75rem 2px;
  margin: 0;
  padding: 0;
  list-style: none;
}
li {
  position: relative;
  display: grid;
  gap: 0.5rem;
  margin: 0;
  padding-block: 0.35rem;
  border: 1.5px solid transparent;
  border-radius: 0.5rem;
}
li.shared_accent { background: var(--shared-accent); print-color-adjust: exact }
li.gap { border: 1.5px dashed var(--input) }
li.gap.on_and { border-style: dotted }
.first-voice, .second-voice { display: grid; justify-items: center; gap: 0.25rem }
.count { min-width: 1.2rem; border-radius: 0.3rem; color: var(--voice); font-size: 0.72rem; text-align: center }
.count.start { background: var(--voice); color: var(--card); font-weight: 700 }
.place { border-bottom: 1px solid var(--border); font-size: 0.8rem; font-weight: 600; text-align: center }

/* Forced colors would paint every border, and take away the shared accents' background. */
@media (forced-colors: active) {
  li { border: 3px solid Canvas }
  li.shared_accent { border-color: Highlight }
  li.gap { border-width: 3px; border-color: CanvasText }
}

/* With their ands, fewer beats fit on a line. */
.score.with-ands { grid-template-columns: repeat(min(2 * var(--columns), 2 * var(--most)), minmax(0, 5.75rem)) }
.with-ands { --most: 12 }
.count.off-beat, .on_and .place { font-size: 0.65rem; font-weight: 400 }
.with-ands .count, .with-ands .place { line-height: 1.1rem; white-space: nowrap }
@media (max-width: 70rem) {
  .with-ands { --most: 6 }
}
@media (max-width: 36rem) {
  .with-ands { --most: 4 }
}
@media (max-width: 50rem) {
  .score { grid-template-columns: repeat(min(var(--columns), 12), minmax(0, 5.75rem)) }
}
