.entry {
  display: grid;
  grid-template-columns: minmax(0, 15rem) minmax(0, 1fr);
  align-items: start;
  gap: 0.35rem 1.5rem;
  overflow-wrap: anywhere;
}
.entry > :global(:nth-child(n + 3)) { grid-column: 1 / -1 }
h3 { margin: 0; font-size: 1.15rem }
.credit { margin-top: 0.15rem }
h3 a { color: inherit; text-decoration: none }
h3 a:hover { color: var(--primary-text); text-decoration: underline }
.credit, .shift, .decision { color: var(--muted-foreground); font-size: 0.875rem }
.shift { margin-top: 0.2rem; font-size: 0.8rem }
q { color: var(--foreground); font-style: italic }
@media (max-width: 50rem) {
  .entry { grid-template-columns: minmax(0, 1fr) }
}
