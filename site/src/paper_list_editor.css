form { max-width: 54rem }

.paper-fields {
  display: grid;
  grid-template-columns: minmax(0, 2fr) minmax(0, 1fr) minmax(0, 1fr) auto;
  gap: 0.75rem;
  align-items: start;
}

/* This lines the button up with the fields, below their labels. */
.paper-fields > button { margin-top: 1.8rem }

.filed { grid-column: 1 / -2; margin: 0 }
.filed + button { margin-top: 0 }

#preview { --gap: 0.5rem }

@media (width < 44rem) {
  .paper-fields {
    position: relative;
    grid-template-columns: repeat(2, minmax(0, 1fr));
    padding-bottom: 1rem;
    border-bottom: 1px solid var(--border);
  }

  .paper-fields > :global(:first-child) { grid-column: 1 / -1 }
  .filed { padding-inline-end: 2.5rem }
  .paper-fields > button { position: absolute; inset: -0.8rem 0 auto auto; margin: 0 }
}
