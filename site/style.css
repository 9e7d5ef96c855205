@import "stet/look";

/* Carnation red, on the warm white of a limewashed wall. */
@palette { color: #b3202c; gray: warm }

:root {
  --font-heading: "Iowan Old Style", "Palatino Linotype", Palatino, Georgia, "Liberation Serif", serif;
  --font-size: 15px;
  --background: light-dark(#fcf8f2, #171312);

  /* The color of a pattern's claps. */
  --voice: light-dark(#b3202c, #f2777a);

  /* The yellow of Seville's bullring sand. */
  --shared-accent: light-dark(#fbe29b, #54420f);
}

/* A pattern that's laid under another is the blue of Triana's tiles. */
.second-voice { --voice: light-dark(#17608f, #7cbcea) }

h1 { font-size: clamp(1.7rem, 4vw, 2.2rem); overflow-wrap: anywhere }
h2 { font-size: 1.35rem }
h2, h3 { font-family: var(--font-heading) }
.brand { font-family: var(--font-heading); font-size: 1.2rem }
a.badge { text-decoration: none }
.shell > header nav .badge { background: var(--primary); color: var(--primary-foreground) }
.me { color: inherit; text-decoration: none; flex-wrap: nowrap }
.messages, dialog.confirm { overflow-wrap: anywhere }

/* A dial, with whatever goes with it at its side, or below it on a phone. */
.stage {
  --cell: 3.25rem;
  --mark: 22px;
  display: grid;
  grid-template-columns: 17rem minmax(0, 1fr);
  align-items: center;
  gap: 1.5rem 2.5rem;
}
/* The same for a card in a list, which has no room for its dial on a phone. */
.with-dial { display: grid; grid-template-columns: 7rem minmax(0, 1fr); gap: 2rem }
.with-dial > .dial { --other-counts: none; --count-size: 17px }
@media (max-width: 50rem) {
  .with-dial { grid-template-columns: minmax(0, 1fr) }
  .with-dial > .dial { display: none }
  .stage { --mark: 20px; grid-template-columns: minmax(0, 1fr) }
  .stage > .dial { max-width: 14rem; margin-inline: auto }
}

.entries { display: grid; grid-template-columns: minmax(0, 1fr); align-content: center; gap: 0.9rem }
.entries > * + * { padding-top: 0.9rem; border-top: 1px solid var(--border) }

.sounding { box-shadow: 0 0 0 2px var(--foreground) }
@media (forced-colors: active) {
  .sounding { outline: 2px solid CanvasText }
}

.spread { justify-content: space-between; row-gap: 0.75rem }
.stepper { display: flex; align-items: center; gap: 0.75rem }

.short-form { max-width: 28rem }
.wide-form { max-width: none }
.sign-in { width: 100%; max-width: 24rem; margin-inline: auto }
.signed-out { visibility: hidden }
.sign-in-again { width: 26rem; border: 0; background: none; box-shadow: none }
.sign-in-again[open] { display: grid; gap: 1rem }
.sign-in-again > .row { order: -1 }
.sign-in-again::backdrop { background: var(--background) }
