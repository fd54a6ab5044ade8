.sheet {
  justify-self: start;
  max-width: 100%;
  max-height: 85vh;
  padding: 0 0.5rem 0.5rem 0;
  overflow: auto;
  border: 1px solid var(--border);
  border-radius: 1rem;
  background: var(--card);
}

table { display: table; width: auto; margin: 0; border-collapse: separate; border-spacing: 0 }

th, td {
  width: 7rem;
  min-width: 2.3rem;
  height: 2.3rem;
  padding: 0 0.15rem;
  border: 2px solid var(--card);
  font-size: 0.85rem;
  font-variant-numeric: tabular-nums;
  text-align: center;
  vertical-align: middle;
  white-space: nowrap;
}

/* Both sets of tags stay in sight while a large class scrolls. */
th, thead td { position: sticky; background: var(--card) }
thead :is(th, td) { top: 0; z-index: 1; height: 3rem }
tbody th, thead td { left: 0; width: 3rem; padding-inline: 0.4rem }
thead td { z-index: 2 }

.met, .late, .never { border-radius: 0.5rem; print-color-adjust: exact }
.met { background: color-mix(in srgb, var(--primary) var(--strength, 35%), var(--card)); font-weight: 600 }
.late { outline: 1px dashed var(--input); outline-offset: -3px; color: var(--muted-foreground) }
.never { background: var(--muted); color: var(--muted-foreground) }

sup { margin-inline-start: 0.1em; font-size: 0.7em; font-weight: 400; line-height: 0 }

.key { display: flex; flex-wrap: wrap; gap: 0.4rem 1.4rem; margin: 0; padding: 0; font-size: 0.85rem }
.key li { display: flex; align-items: center; gap: 0.45rem; margin: 0 }
.key span { width: 2.3rem; line-height: 1.8rem; text-align: center }

/* Paper can't scroll, so each leader's row wraps, and each entry names its own follower. */
@media print {
  .sheet { max-height: none; padding: 0; overflow: visible; border: 0 }
  table, tbody { display: block }
  thead, .narrow-only { display: none }

  tbody tr {
    display: flex;
    flex-wrap: wrap;
    padding: 0.2rem 0 0.2rem 2.4rem;
    border-top: 1px solid var(--border);
    break-inside: avoid;
  }

  tbody th { position: static; width: 2.4rem; margin-inline-start: -2.4rem; padding: 0.2rem 0 0 }
  td { width: auto; min-width: 2.8rem; height: auto; line-height: 1.25 }
  td::before { display: block; content: attr(data-label) }
  td::before, sup { font-size: 0.7rem; font-weight: 400 }
  .key { margin-top: 1rem }
}
