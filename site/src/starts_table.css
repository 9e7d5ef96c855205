button { min-width: 4.75rem }
button[aria-pressed=true] { background: var(--primary); color: var(--primary-foreground) }
.starts :global(tr:has([aria-pressed=true])) { --row-background: var(--selected) }
