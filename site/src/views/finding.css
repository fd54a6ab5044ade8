.finding {
  display: grid;
  grid-template-columns: auto minmax(0, 1fr);
  gap: 0.3rem 0.75rem;
  align-content: start;
  padding: 0.9rem 1.1rem 1rem;
  border: 1px solid var(--border);
  border-radius: 1rem;
  outline: 0;
  background: var(--card);
}

.good { --tone: var(--good) }
.caution { --tone: var(--caution) }
.trouble { --tone: var(--trouble); border-color: var(--tone) }

.mark {
  display: grid;
  place-items: center;
  width: 1.8rem;
  height: 1.8rem;
  border-radius: 50%;
  background: color-mix(in srgb, var(--tone) 15%, transparent);
  color: var(--tone);
}

h2 { align-self: center; font-size: 1.25rem; line-height: 1.2 }

.body { display: grid; gap: 0.55rem; grid-column: 2; font-size: 0.93rem; line-height: 1.45 }

@media (width < 34rem) {
  .body { grid-column: 1 / -1 }
}

@media print {
  .finding { break-inside: avoid }
  .body :global(button) { display: none }
}
