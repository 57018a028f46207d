.charts { display: grid; grid-template-columns: minmax(0, 1fr); gap: 1rem 2rem; align-items: center }

@media (min-width: 56rem) {
  .charts { grid-template-columns: 5fr 6fr }
}
