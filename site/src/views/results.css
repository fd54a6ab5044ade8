.overview { display: grid; grid-template-columns: minmax(0, 1fr); gap: 1.25rem }
.findings { display: grid; gap: 0.75rem }

@media (width >= 56rem) {
  .overview { grid-template-columns: minmax(0, 11fr) minmax(0, 9fr) }
}
