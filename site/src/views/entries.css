.entries { outline: none }

/* The controls scroll and the reasons don't, so a refusal is seen however long the list is. */
.body { display: flex; flex-direction: column; gap: 0.5rem }
.alert { flex: none; margin: 0 }

/* A fieldset could scroll by itself, but in Chromium it would lose its place at each printing. */
.scroller { min-height: 0; overflow-y: auto }

fieldset { display: grid; gap: 0.5rem; min-width: 0; margin: 0; padding: 3px; border: 0 }
.pair { display: grid; grid-template-columns: repeat(2, minmax(0, 1fr)); gap: 0.5rem }
button, select { min-height: 2.75rem; background-color: var(--stage-control); font-size: 1rem }
.chooser { grid-template-columns: minmax(0, 1fr) 8.25rem }
.pair button { padding-inline: 0.25rem; line-height: 1.1; white-space: normal }
option { background: var(--stage) }
.muted { color: var(--on-stage) }

ul { display: grid; gap: 0.4rem; margin: 0; padding: 0; list-style: none }
li { display: flex; align-items: center; justify-content: space-between; gap: 0.5rem; margin: 0 }
li button { flex: none }
