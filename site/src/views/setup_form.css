.setup { display: grid; grid-template-columns: repeat(5, minmax(0, 1fr)); gap: 0.9rem 1rem }

@media (width < 44rem) {
  .setup { grid-template-columns: repeat(2, minmax(0, 1fr)) }
  .setup > :global(:last-child) { grid-column: 1 / -1 }
}
