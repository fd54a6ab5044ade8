.stepper { display: grid; gap: 0.25rem; align-content: start; min-width: 0 }

label { display: flex; align-items: center; gap: 0.45rem; font-weight: 600; font-size: 0.9rem }

/* The two headcounts double as the key to the floor's shapes and colors. */
.leaders label::before, .followers label::before { content: ""; width: 0.8rem; aspect-ratio: 1 }
.leaders label::before { background: var(--leader); border-radius: 25% }
.followers label::before { background: var(--follower); border-radius: 50% }

.controls {
  display: flex;
  align-items: center;
  padding: 0.2rem;
  border: 1px solid var(--input);
  border-radius: 0.8rem;
  background: var(--card);
}

.controls:has(input:focus) { outline: 2px solid var(--ring); outline-offset: -1px }
.controls:has([aria-invalid="true"]) { outline: 2px solid var(--destructive); outline-offset: -1px }

button { flex: none; touch-action: manipulation }

input {
  width: 100%;
  min-width: 0;
  padding: 0;
  border: 0;
  outline: 0;
  box-shadow: none;
  background: none;
  font-size: 1.4rem;
  font-weight: 700;
  font-variant-numeric: tabular-nums;
  text-align: center;
}

small { margin: 0; font-size: 0.78rem; line-height: 1.3 }
small:not(.danger) { color: var(--muted-foreground) }

@media print {
  button { display: none }
}
