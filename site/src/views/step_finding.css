.loops { display: grid; gap: 0.2rem; margin: 0; padding: 0; list-style: none; font-size: 0.88rem }

li {
  margin: 0;
  padding-inline-start: 0.6rem;
  border-inline-start: 0.3rem solid oklch(70% 0.15 calc(var(--hue, 0) * 1deg));
}

li.more { border-color: var(--border); color: var(--muted-foreground) }
