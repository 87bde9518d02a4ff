ol { margin: 0; padding: 0; list-style: none }

li {
  display: grid;
  grid-template-columns: clamp(4rem, 14vw, 6rem) 1fr auto;
  gap: clamp(0.6rem, 2vw, 1rem);
  align-items: start;
  margin: 0;
  padding-block: 0.75rem;
  border-bottom: 1px solid var(--border);
}

.thumbnail {
  display: grid;
  place-items: center;
  aspect-ratio: 5 / 3;
  border: 1px solid var(--border);
  border-radius: var(--radius);
  background: var(--card);
  color: var(--muted-foreground);
}

small { display: block; color: var(--muted-foreground); font-size: 0.825rem }
