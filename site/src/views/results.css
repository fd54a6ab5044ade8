.overview { display: grid; grid-template-columns: minmax(0, 1fr); gap: 1.25rem }
.findings { display: grid; grid-template-rows: auto auto auto max-content; gap: 0.75rem }

.run { height: 3.1rem; border-radius: 1rem; font-size: 1.1rem }

@media print {
  .run { display: none }
}

@media (width >= 56rem) {
  .overview { grid-template-columns: minmax(0, 11fr) minmax(0, 9fr) }
}
