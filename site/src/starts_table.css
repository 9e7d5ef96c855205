button { min-width: 4.75rem }
button[aria-pressed=true] { background: var(--primary); color: var(--primary-foreground) }
.starts :global(tr:has([aria-pressed=true])) { --row-background: var(--selected) }

/* The headings wrap, so that a phone has room for the third figure. */
@media (max-width: 36rem) {
  .starts :global(th), .starts :global(th *) { height: auto; white-space: normal }
  .starts :global(:is(th, td)) { padding-inline: 0.3rem }
}
