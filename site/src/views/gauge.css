.gauge { --strand: var(--fiber); display: grid; gap: 0.15rem; min-width: 0 }
.gauge.low { --strand: var(--signal) }

p { display: flex; flex-wrap: wrap; align-items: baseline; gap: 0 0.75rem; margin: 0 }
.retries { color: var(--strand); font: 700 1.35rem var(--font-heading) }
.lengths { color: var(--muted-foreground); font-size: 0.875rem }
.spent { margin-inline-start: auto; color: var(--signal); font-size: 0.875rem; font-weight: 600 }

.strand { display: flex; align-items: center }
.strand > * { flex-basis: 0; transition: flex-grow 0.5s }
.tray { flex: none; width: 1.25rem; height: 1.25rem; border: 5px double var(--strand); border-radius: 50% }
.stub { height: 2px; background: var(--strand) }
.block { height: 0.55rem; background: linear-gradient(to left, transparent 3px, var(--strand) 0) }
.offcut { height: 2px; background: repeating-linear-gradient(to right, transparent 0 4px, var(--signal) 0 10px) }

@media (max-width: 36rem) {
  .lengths { order: 1; width: 100% }
}
