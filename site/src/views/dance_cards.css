.choices { display: flex; flex-wrap: wrap; align-items: center; justify-content: space-between; gap: 0.6rem }

.order { display: flex; flex-wrap: wrap; gap: 3px; margin: 0; padding: 0; list-style: none }

.order li {
  min-width: 2.2rem;
  margin: 0;
  border-radius: 0.35rem;
  font-size: 0.75rem;
  font-weight: 600;
  line-height: 1.6rem;
  text-align: center;
  print-color-adjust: exact;
}

.leader { background: color-mix(in srgb, var(--leader) 35%, transparent) }
.follower { background: color-mix(in srgb, var(--follower) 35%, transparent) }
.order :is(.wait, .more) { color: var(--muted-foreground); font-weight: 400 }
.wait { outline: 1px dashed var(--input); outline-offset: -1px }
