.choices { display: flex; flex-wrap: wrap; align-items: center; justify-content: space-between; gap: 0.6rem }

.card-table {
  --background: var(--card);
  margin: 0;
  padding: 0;
  border: 1px solid var(--border);
  border-radius: 1rem;
  background: var(--card);
}

.card-table :global(:is(th, td):nth-child(n + 7)) { padding-inline: 2px; text-align: center }
.card-table :global(:is(th, td):nth-child(7)) { padding-inline-start: 1.25rem }
.card-table :global(:is(th, td):last-child) { padding-inline-end: 0.75rem }

.partner {
  display: block;
  min-width: 2.3rem;
  border-radius: 0.4rem;
  font-size: 0.78rem;
  font-weight: 600;
  line-height: 1.7rem;
  print-color-adjust: exact;
}

.leader { background: color-mix(in srgb, var(--leader) 35%, transparent) }
.follower { background: color-mix(in srgb, var(--follower) 35%, transparent) }
.wait { outline: 1px dashed var(--input); outline-offset: -1px; color: var(--muted-foreground); font-weight: 400 }

@media screen {
  /* A large class has thousands of cells, which need no layout until they're scrolled to. */
  .card-table { max-height: 85vh; content-visibility: auto; contain-intrinsic-height: auto 30rem }
}

/* Paper can't scroll, so each card wraps, and each entry has its own heading. */
@media print {
  .card-table { border: 0; border-radius: 0 }
  .card-table :global(:is(table, tbody)) { display: block }
  .card-table :global(thead), .narrow-only { display: none }

  .card-table :global(tbody tr) {
    display: flex;
    flex-wrap: wrap;
    gap: 0.2rem 0;
    padding: 0.3rem 0 0.4rem 2.4rem;
    border-top: 1px solid var(--border);
    break-inside: avoid;
  }

  .card-table :global(tbody td:nth-child(n)) {
    position: static;
    z-index: auto;
    height: auto;
    padding: 0 2px;
    border: 0;
    line-height: 1.25;
  }

  .card-table :global(tbody td:nth-child(-n + 6)) { width: 20%; text-align: start }
  .card-table :global(tbody td:first-child) { width: 2.4rem; margin-inline-start: -2.4rem }
  .card-table :global(td:not(:first-child)::before) { display: block; content: attr(data-label); font-size: 0.7rem }
  .partner { line-height: 1.3rem }
}
