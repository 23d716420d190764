.leaf {
  display: inline-grid;
  flex: none;
  width: 3.25rem;
  overflow: hidden;
  border: 1px solid var(--border);
  border-radius: 0.5rem;
  background: var(--card);
  color: var(--foreground);
  text-align: center;
}

.leaf span {
  padding: 0.1rem;
  background: var(--primary);
  color: var(--primary-foreground);
  font-size: 0.7rem;
  font-weight: 600;
  letter-spacing: 0.06em;
  text-transform: uppercase;
}

.leaf b { font: 700 1.5rem/1.45 var(--font-heading) }
