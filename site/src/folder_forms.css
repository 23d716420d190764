.version-fields {
  position: relative;
  display: grid;
  grid-template-columns: repeat(2, minmax(0, 1fr));
  gap: 0.25rem 0.75rem;
  align-items: start;
}

.version-fields > strong { grid-column: 1 / -1 }
.version-fields > button { position: absolute; inset: -0.4rem 0 auto auto }
