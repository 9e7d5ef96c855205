.credits {
  display: flex;
  flex-wrap: wrap;
  gap: 0.75rem 2.5rem;
  padding-top: 1rem;
  border-top: 1px solid var(--border);
}
dt { color: var(--muted-foreground); font-size: 0.8rem }
dd { margin: 0; font-family: var(--font-heading); font-size: 1.2rem; overflow-wrap: anywhere }
.notes { white-space: pre-line; overflow-wrap: anywhere }
