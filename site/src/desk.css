.trip-title { display: flex; align-items: center; gap: 0.9rem }

/* The next trip stands out from the later ones. */
article:first-of-type { background: var(--woven) top / 100% 5px no-repeat, var(--card) }
