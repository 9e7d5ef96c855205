.groups { display: grid; gap: 1.25rem; grid-template-columns: minmax(0, 1fr) }
.group {
  display: grid;
  gap: 0.6rem;
  padding-inline-start: 1rem;
  border-inline-start: 3px solid var(--border);
}
h4 {
  margin: 0;
  color: var(--muted-foreground);
  font-family: var(--font-sans);
  font-size: 0.72rem;
  letter-spacing: 0.06em;
  text-transform: uppercase;
}
.linked { border-color: var(--voice) }
.linked > h4 { color: var(--primary-text) }
.waiting { border-color: var(--warning-mark); border-inline-start-style: dotted }
.waiting > h4 { color: var(--warning) }
.group > :global(.entry + .entry) { padding-top: 0.6rem; border-top: 1px solid var(--border) }
.reconsider { margin-inline-start: auto; font-size: 0.875rem }
.choices { margin-top: 0.35rem }
.choices input { flex: 1 1 17rem }
.choices button { max-width: 100% }
.choices button span { overflow: hidden; text-overflow: ellipsis; white-space: nowrap }
@media (max-width: 36rem) {
  .group { padding-inline-start: 0.6rem }
}
