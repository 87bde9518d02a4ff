.bench { max-width: 72rem; margin: auto; padding: 0 var(--gutter) 3rem }

header {
  display: flex;
  align-items: center;
  gap: 0.25rem;
  padding-block: 0.6rem;
  border-bottom: 3px double var(--foreground);
}

h1 { margin: 0 auto 0 0; font-size: clamp(1.1rem, 4vw, 1.5rem); line-height: 1.1 }
h1 em { color: var(--signal) }

.tail { display: grid; grid-template-columns: 1fr auto; gap: 1rem; align-items: center; padding-block: 0.75rem 1rem }

main {
  display: grid;
  grid-template: auto 1fr / minmax(0, 1fr) 18rem;
  gap: 1.75rem 2.5rem;
  align-items: start;
}

.beside { position: sticky; top: 1rem; grid-row: span 2 }
.at-hand { display: grid; grid-template-columns: minmax(0, 1fr); gap: 1.75rem }
.over-step { display: flex; align-items: start; gap: 0.75rem }
.over-step button { flex: none; margin-bottom: 0.75rem; padding-inline: 0.875rem }

/* A list that's taller than the window has to scroll with the page. */
@media (height < 40rem) {
  .beside { position: static }
}

@media (max-width: 52rem) {
  main { grid-template: auto / minmax(0, 1fr) }
  .beside { position: static; grid-row: auto }
}
