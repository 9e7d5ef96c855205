.welcome {
  display: grid;
  grid-template-columns: repeat(auto-fit, minmax(min(20rem, 100%), 1fr));
  gap: 2rem 4rem;
  align-content: center;
  align-items: center;
  max-width: 60rem;
  min-height: 100dvh;
  margin-inline: auto;
  padding: 1.5rem;
}
.welcome > .stack { justify-items: center; align-items: center; text-align: center }
.welcome :global(.dial) { width: min(17rem, 45vw) }
h1 { font-size: clamp(1.9rem, 5vw, 2.6rem) }
p { color: var(--muted-foreground); font-size: 1.05rem }
