.history, form { max-width: 42rem }

.history {
  display: grid;
  gap: 0.9rem;
  margin-inline-start: 0.3rem;
  padding-inline-start: 1.25rem;
  border-inline-start: 2px solid var(--border);
  list-style: none;
}

form { margin-top: 0.75rem }
li { position: relative; margin: 0 }
li > * { margin: 0 }

li::before {
  content: "";
  position: absolute;
  top: 0.45rem;
  inset-inline-start: calc(-1.25rem - 6px);
  width: 10px;
  height: 10px;
  border-radius: 50%;
  background: var(--input);
}

.message { justify-self: start; padding: 0.6rem 0.9rem; border-radius: var(--radius); background: var(--selected) }
.message::before { top: 1.05rem; background: var(--primary) }
