.stage {
  display: grid;
  grid-template-rows: auto 1fr;
  gap: 0.5rem;
  padding: 1rem clamp(0.7rem, 2vw, 1.25rem);
  border-radius: 1.25rem;
  background: var(--stage-light);
  color: var(--foreground);
  print-color-adjust: exact;
}

header { display: flex; justify-content: space-between; align-items: start; gap: 1rem }
hgroup { flex: none; gap: 0 }
h2 { font-size: 1.5rem; line-height: 1.1 }
.when, .instruction { color: var(--on-stage); font-size: 0.85rem }
.instruction { display: flex; gap: 0.4rem; max-width: 9.5rem; line-height: 1.3 }
.instruction :global(svg) { flex: none; margin-top: 0.1rem }

/* The circle's empty corners slide under the heading, and its height leaves room for the controls. */
.stage > :global(.floor) {
  align-self: center;
  max-width: clamp(24rem, 100vh - 23rem, 36rem);
  margin: -2.2rem auto 0;
}

.stage :global(.token) { cursor: pointer }

/* Its height allows for two lines, so that the controls hold still while the caption changes. */
.commentary {
  display: flex;
  align-items: center;
  justify-content: space-between;
  gap: 0.75rem;
  min-height: 2.6rem;
  line-height: 1.3;
}

.commentary :global(select) { flex: none; width: auto; background-color: var(--stage-control) }
.commentary :global(option) { background: var(--stage) }

.transport { display: flex; align-items: center; gap: 0.3rem }
.transport .primary { width: 6rem; flex: none }
.transport input { flex: 1; min-width: 0 }

@media (width < 34rem) {
  .stage > :global(.floor) { margin-top: 0 }
}

@media print {
  .transport, .commentary :global(select) { display: none }
}
