.figures { align-self: start; max-height: 100%; margin: 0; padding: 0; border-radius: var(--radius) }
.figures :global(:is(th, td)) { height: 2.3rem; padding: 0; background: var(--stage) }
.figures :global(:is(th, td):first-child) { padding-inline-start: 0.4rem; text-align: start }
.figures :global(:is(th, td):last-child) { padding-inline-end: 0.4rem }

/* All four columns fit a small phone. */
.figures :global(th button) { gap: 0; margin: 0; padding-inline: 0 }
.figures :global(th svg) { width: 0.7rem }
.figures :global(th:first-child button) { flex-direction: row }

.has-left { display: inline-block; white-space: pre; color: var(--on-stage); font-size: 0.8rem; font-style: italic }

/* In a narrow pane, "has left" goes under the dancer's tag. */
.figures :global(td:first-child) { white-space: normal }
