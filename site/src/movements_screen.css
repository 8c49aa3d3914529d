.form-and-log {
  display: grid;
  grid-template-columns: minmax(0, 1fr);
  gap: 2rem;
  align-items: start;
}
.entry-actions { display: grid; justify-items: end }

@media (min-width: 64rem) {
  .form-and-log { grid-template-columns: 23rem minmax(0, 1fr) }
}
