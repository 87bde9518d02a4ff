ol { margin: 0; padding: 0; list-style: none }

li {
  display: grid;
  grid-template-columns: minmax(0, 1fr) auto minmax(3.5rem, auto);
  column-gap: 0.75rem;
  align-items: baseline;
  margin: 0;
  padding-block: 0.6rem;
  border-bottom: 1px solid var(--border);
}

small { grid-area: 2 / 1 / auto / -1; color: var(--muted-foreground); font-size: 0.825rem }
.outcome { grid-area: 1 / 2; color: var(--signal); font-weight: 600 }
.outcome.worked { color: var(--fiber) }
.length { grid-area: 1 / 3; text-align: end; white-space: nowrap }
