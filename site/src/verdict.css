.verdict {
  --tone: var(--muted-foreground);
  display: flex;
  gap: 0.85rem;
  padding: 1rem 1.1rem;
  border: 1px solid color-mix(in srgb, var(--tone) 30%, transparent);
  border-radius: var(--radius);
  background: color-mix(in srgb, var(--tone) 8%, var(--card));
}

.is-primary { --tone: var(--primary-text) }
.is-success { --tone: var(--success) }
.is-warning { --tone: var(--warning) }
.is-danger { --tone: var(--destructive) }

.verdict > :global(svg) { flex: none; width: 1.5rem; height: 1.5rem; margin-top: 0.1rem; color: var(--tone) }
.verdict > div { display: grid; gap: 0.2rem; min-width: 0; overflow-wrap: anywhere }
.verdict strong { font-size: 1.1rem }
.verdict p { margin: 0 }
