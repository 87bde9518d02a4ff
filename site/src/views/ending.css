/* A warning runs to more lines than a heading. */
.alert.focus-target { --own-room: 8rem }
.eyebrow.verdict { color: var(--signal) }

.leads { margin: 0; padding: 0; list-style: none }
.leads p { color: var(--muted-foreground) }

li {
  display: grid;
  grid-template-columns: 1fr auto;
  gap: 1rem;
  align-items: center;
  margin: 0;
  padding-block: 0.6rem;
  border-top: 1px solid var(--border);
}

.held-back { color: var(--signal); font-weight: 600 }

.outlook.low strong { color: var(--signal) }
