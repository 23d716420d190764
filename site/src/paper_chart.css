.chart { overflow-x: clip }

.chart-row {
  display: grid;
  grid-template-columns: minmax(0, 19rem) minmax(0, 1fr);
  gap: 0 1rem;
  align-items: center;
}

.chart > * { border-bottom: 1px solid var(--border) }

.paper-label { padding-block: 0.4rem }
.chart button { justify-self: start; font-size: 0.875rem }

/* The margins leave room for the label of a trip at either end. */
.track { position: relative; align-self: stretch; min-height: 4rem; margin-inline: 1.5rem }

.bar {
  position: absolute;
  top: calc(50% - 0.5rem);
  height: 1rem;
  border-radius: 0.25rem;
  background: color-mix(in srgb, var(--success-mark) 38%, var(--background));
}

.trip { position: absolute; inset-block: 0; margin-left: -1px; border-left: 2px dotted var(--input) }
.trip.chosen { z-index: 1; border-left: 2px solid var(--success) }

/* Neighboring labels take turns at two heights, so that trips a day apart can both be read. */
.heads .trip:nth-child(even) { top: 1.8rem }

.heads b {
  position: absolute;
  translate: -50%;
  padding: 0.1rem 0.5rem;
  border-radius: 1rem;
  background: var(--secondary);
  font-size: 0.8rem;
  white-space: nowrap;
}

.heads .chosen b { background: var(--success); color: var(--background) }

.mark {
  position: absolute;
  top: 50%;
  left: -1px;
  translate: -50% -50%;
  display: grid;
  place-items: center;
  width: 1.5rem;
  height: 1.5rem;
  border: 1.5px solid;
  border-radius: 50%;
  background: var(--background);
  color: var(--warning);
}

.mark :global(svg) { width: 0.85rem; height: 0.85rem; stroke-width: 2.5 }
.mark.valid { color: var(--success) }
.mark.expired { color: var(--destructive) }
.chosen .mark { background: var(--success); color: var(--background) }

@media (width < 44rem) {
  .chart-row { grid-template-columns: minmax(0, 1fr); padding-top: 0.6rem }
  .track { min-height: 2.75rem }
  .heads { min-height: 3.75rem; margin-top: 0.75rem }
}
