.timer {
  width: 100vw;
  max-width: none;
  height: 100dvh;
  max-height: none;
  margin: 0;
  padding: 0;
  border: 0;
  border-radius: 0;

  /* Forced colors drop a gradient, so it takes a plain color to hide the page. */
  background: var(--stage-light) var(--stage);

  /* A dialog would fade in over the page again after each printing. */
  animation: none;
}

.room {
  display: grid;
  grid-template-columns: minmax(0, 1fr);
  grid-template-rows: minmax(14rem, 1fr) auto;
  place-items: center;
  gap: 2vmin 4vmin;
  min-height: 100dvh;
  padding: 3vmin;
}

/* It has the room that the board leaves, and scrolls by itself, so the countdown stays in sight. */
.pane { place-self: stretch; margin: 0; padding: 0; contain: size }
.pane > :global(*) { height: 100% }

/* A heading shares its line with the button that closes the timer. */
.pane > :global(section) {
  display: grid;
  grid-template: 2.75rem minmax(0, 1fr) / minmax(0, 34rem);
  justify-content: center;
  gap: 0.25rem;
}

.pane :global(h3) { align-self: center }

.close-timer { position: absolute; top: 0.75rem; right: 0.75rem }

.board {
  container-type: inline-size;
  display: grid;
  grid-template-columns: minmax(0, 1fr);
  justify-items: center;
  gap: 1.6vmin;
  width: 100%;
  text-align: center;
}

h2 { color: var(--on-stage); font-size: clamp(1.3rem, 4.5vmin, 3rem) }

/* It's no wider than the board, even in a font whose characters average 0.64em. */
.countdown {
  color: var(--foreground);
  font-size: min(22vmin, 100cqi / (0.64 * var(--characters)));
  font-weight: 700;
  font-variant-numeric: tabular-nums;
  line-height: 1;
}

progress { width: 80% }

/* The bar is drawn by backgrounds, which forced colors would make all alike. */
@media (forced-colors: active) {
  progress { position: relative; forced-color-adjust: none; outline: 1px solid CanvasText; background: Canvas }
  progress::-webkit-progress-bar { background: Canvas }
  progress::-webkit-progress-value { background: CanvasText }
  progress::-moz-progress-bar { background: CanvasText }
}

.changing .countdown { color: var(--follower) }

.board :global([role="tab"]) { min-width: 2.75rem; min-height: 2.75rem; font-size: 1rem }

.buttons { display: flex; gap: 0.6rem }
.buttons button { min-width: 3.2rem; height: 3.2rem; font-size: 1.15rem }
.buttons button:not(.primary) { background: var(--stage-control) }
.buttons .primary { width: 9rem }

label { margin-top: 1vmin; color: var(--on-stage) }

@media (orientation: landscape) {
  .room { grid-template: 1fr / minmax(0, 6fr) minmax(17.5rem, 5fr) }
  .pane { max-height: 94dvh }
}

/* On a phone that's on its side, the tabs come up beside the button that closes the timer. */
@media (orientation: landscape) and (width < 50rem) {
  .board :global([role="tablist"]) { margin-inline-end: 2.5rem }
}

/* The narrowest of these needs all its width for the columns of "So far". */
@media (orientation: landscape) and (width < 40rem) {
  .room { column-gap: 0.5rem; padding-inline: 0.5rem }
}

/* The circle shrinks to any width, but the other panes don't, so here they go below the board. */
@media (orientation: landscape) and (width < 35.5rem) {
  .room:has(:global(section)) { grid-template: auto 14rem / minmax(0, 1fr) }
  .pane:has(:global(section)) { order: 1 }
}
