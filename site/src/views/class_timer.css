.timer {
  width: 100vw;
  max-width: none;
  height: 100dvh;
  max-height: none;
  margin: 0;
  padding: 0;
  border: 0;
  border-radius: 0;
  background: var(--stage-light);
}

.room {
  display: grid;
  grid-template-columns: minmax(0, 1fr);
  align-content: center;
  place-items: center;
  gap: 2vmin 4vmin;
  min-height: 100dvh;
  padding: 3vmin;
}

.room > :global(.floor) { max-width: min(100%, 48dvh) }
.leave { position: absolute; top: 0.75rem; right: 0.75rem }

.board { display: grid; justify-items: center; gap: 1.6vmin; width: 100%; text-align: center }
h2 { color: var(--on-stage); font-size: clamp(1.3rem, 4.5vmin, 3rem) }

.countdown {
  color: var(--foreground);
  font-size: 22vmin;
  font-weight: 700;
  font-variant-numeric: tabular-nums;
  line-height: 1;
}

progress { width: 80% }

.call { min-height: 17vmin; margin-top: 1vmin; font-size: clamp(1rem, 2.8vmin, 2rem) }
.call p { color: var(--on-stage) }
.call .loud { color: var(--foreground); font-size: 1.6em; font-weight: 700; line-height: 1.25 }
.changing :is(.loud, .countdown) { color: var(--follower) }

.buttons { display: flex; gap: 0.6rem }
.buttons button { min-width: 3.2rem; height: 3.2rem; font-size: 1.15rem }
.buttons button:not(.primary) { background: var(--stage-control) }
.buttons .primary { width: 9rem }

label { margin-top: 1vmin; color: var(--on-stage) }

@media (orientation: landscape) {
  .room { grid-template-columns: minmax(0, 6fr) minmax(0, 5fr) }
  .room > :global(.floor) { max-width: min(100%, 94dvh) }
}
