.figures { display: flex; flex-wrap: wrap; gap: 0.3rem clamp(1.2rem, 3vw, 2.2rem); margin: 0 }
.figures > div { display: flex; flex-direction: column-reverse }

dt { color: var(--muted-foreground); font-size: 0.8rem; font-weight: 400 }
dd { margin: 0; font-size: 1.6rem; font-weight: 700; line-height: 1.15 }
dd small { color: var(--muted-foreground); font-size: 0.9rem; font-weight: 400 }

.row { --gap: 0.5rem }
