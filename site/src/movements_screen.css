.till { display: grid; grid-template-columns: minmax(0, 1fr); gap: 2rem; align-items: start }

@media (min-width: 64rem) {
  .till { grid-template-columns: 23rem minmax(0, 1fr) }
}
