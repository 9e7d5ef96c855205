.pad { display: grid; grid-template-columns: repeat(12, minmax(0, 1fr)); gap: 0.35rem }
.pad button {
  display: grid;
  justify-items: center;
  gap: 0.4rem;
  padding: 0.9rem 0 0.4rem;
  border: 1px solid var(--input);
  border-radius: var(--radius);
  touch-action: manipulation;
}
.pad button:hover { background: var(--secondary) }
.pad button.accented { border-color: var(--voice); background: var(--selected) }
.pad button.on_and { border-style: dashed }
.on_and .count { font-size: 0.7rem }
.count { color: var(--muted-foreground); font-size: 0.8rem }
.first-number { display: flex; align-items: center; gap: 0.5rem; font-weight: inherit }
.first-number select { width: auto }
.tools { --gap: 0.75rem 2rem }
@media (max-width: 36rem) {
  .pad { grid-template-columns: repeat(6, minmax(0, 1fr)) }
}
