.gallery { display: grid; grid-template-columns: repeat(auto-fill, minmax(6rem, 1fr)); gap: 0.5rem }

.tile {
  display: flex;
  flex-direction: column;
  align-items: center;
  justify-content: start;
  gap: 0;
  height: auto;
  padding: 0.7rem 0.3rem 0.55rem;
  border: 1px solid var(--border);
  border-radius: 0.9rem;
  background: var(--card);
  font-size: 0.88rem;
  line-height: 1.3;
  text-align: center;
}

.tile:hover { border-color: var(--primary) }
.tile[aria-pressed="true"] { border-color: var(--primary); box-shadow: 0 0 0 2px var(--primary) }

svg { width: 4.2rem; height: 4.2rem; margin-bottom: 0.4rem; --path-lightness: 62% }

.verdict { color: var(--good) }
.trapped .verdict { color: var(--trouble) }
small { color: var(--muted-foreground); font-size: 0.72rem }

/* The look gives a pressed button its own colors, which don't suit a tile. A ring marks it instead. */
@media (forced-colors: active) {
  .tile[aria-pressed="true"] {
    forced-color-adjust: auto;
    border: 4px solid Highlight;
    padding: calc(0.7rem - 3px) calc(0.3rem - 3px) calc(0.55rem - 3px);
    color: ButtonText;
  }
}

@media print {
  .chapter { display: none }
}
