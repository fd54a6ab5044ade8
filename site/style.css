@import "stet/look";

@palette { color: #b8264f; gray: warm }

:root {
  --radius: 0.7rem;
  --font-heading: "Iowan Old Style", "Palatino Linotype", Palatino, Georgia, "Liberation Serif", serif;
  --leader: #45c4c0;
  --follower: #ffb347;
  --on-dancer: #26101f;
  --stage: #2d1227;
  --stage-light: radial-gradient(circle at 50% 45%, #521c3d, var(--stage) 72%);
  --stage-control: #4d2542;
  --on-stage: #e9c9d3;
  --good: light-dark(#16704a, #6fd6a3);
  --caution: light-dark(#8f5400, #ffc46b);
  --trouble: light-dark(#b8262f, #ff9195);
  --paper: light-dark(#fbf5ec, #171113);
}

body { background: var(--paper) }

.page {
  display: grid;
  grid-template-columns: minmax(0, 1fr);
  gap: 1.25rem;
  max-width: 74rem;
  margin: 0 auto;
  padding: 1.25rem clamp(0.9rem, 3vw, 2rem) 3rem;
}

/* Everything here is spaced by its grid. */
:where(h1, h2, h3, p) { margin: 0 }

h2 { font-family: var(--font-heading) }

.masthead { display: flex; margin: 0; flex-wrap: wrap; align-items: baseline; gap: 0.1rem 1.25rem }
.masthead h1 { font-size: clamp(1.9rem, 4vw, 2.5rem); letter-spacing: -0.02em }
.masthead em { color: var(--primary-text) }
.masthead p { color: var(--muted-foreground) }

.chapter { display: grid; grid-template-columns: minmax(0, 1fr); gap: 0.9rem; margin-top: 1.25rem }
.chapter h2 { font-size: 1.6rem }
.chapter hgroup { display: grid; gap: 0.15rem; margin: 0; break-inside: avoid; break-after: avoid }

/* Where a grid runs on over several sheets, Chromium may print its rows on top of each other. */
@media print {
  .page, .chapter { display: block }
  :is(.page, .chapter) > * + * { margin-top: 1rem }
}

/* A printout is always the page, and never the timer or a question that's open over it. */
@media print {
  dialog { display: none }
}

@media screen {
  :root:has(:modal) { overflow: hidden }

  /* A phone makes room for a page that's wider than its screen, and would show that beside the timer. */
  body:has(:modal) { overflow-x: clip }
}
