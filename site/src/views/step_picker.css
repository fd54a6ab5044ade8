.step-picker { display: grid; grid-template-columns: minmax(0, 1fr) 8.25rem; align-items: center; column-gap: 0.5rem }
label { margin: 0; font-size: 1rem }
select { min-height: 2.75rem; background-color: var(--stage-control); font-size: 1rem }
option { background: var(--stage) }

p { grid-column: 1 / -1; color: var(--follower) }
p:not(:empty) { margin-top: 0.25rem }
