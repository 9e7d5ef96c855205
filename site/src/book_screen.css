.filters { --gap: 0.75rem 1rem }
.filters input[type=search] { flex: 0 1 22rem }
.body { --gap: 0.6rem; align-self: center }
.kind { color: var(--primary-text); font-size: 0.8rem; font-weight: 600 }
header { scroll-margin-top: 6rem }
