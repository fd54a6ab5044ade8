.choices { display: flex; flex-wrap: wrap; align-items: center; justify-content: space-between; gap: 0.6rem }

.card-table {
  --background: var(--card);
  margin: 0;
  padding: 0;
  border: 1px solid var(--border);
  border-radius: 1rem;
  background: var(--card);
}

.card-table :global(:is(th, td):nth-child(n + 7)) { padding-inline: 2px; text-align: center }
.card-table :global(:is(th, td):nth-child(7)) { padding-inline-start: 1.25rem }
.card-table :global(:is(th, td):last-child) { padding-inline-end: 0.75rem }

.partner {
  display: block;
  min-width: 2.3rem;
  border-radius: 0.4rem;
  font-size: 0.78rem;
  font-weight: 600;
  line-height: 1.7rem;
  print-color-adjust: exact;
}

.leader { background: color-mix(in srgb, var(--leader) 35%, transparent) }
.follower { background: color-mix(in srgb, var(--follower) 35%, transparent) }
.wait { outline: 1px dashed var(--input); outline-offset: -1px; color: var(--muted-foreground); font-weight: 400 }

@media screen {
  /* A large class has thousands of cells, which need no layout until they're scrolled to. */
  .card-table { max-height: 85vh; content-visibility: auto; contain-intrinsic-height: auto 30rem }
}
