.cover {
  display: grid;
  grid-template-columns: 1fr 1fr;
  gap: 3.5rem;
  align-content: center;
  align-items: center;
  max-width: 72rem;
  min-height: 100dvh;
  margin: auto;
  padding: 2rem var(--gutter);
}

h1 { margin: 0.75rem 0 1.25rem; font-size: clamp(2.6rem, 6.5vw, 5rem); line-height: 1 }
h1 em { color: var(--signal) }
h2 { margin-bottom: 1rem; font-size: 1.5rem }
.lede { max-width: 28rem; margin-bottom: 1rem; color: var(--muted-foreground); font-size: 1.125rem }

.specimens {
  display: grid;
  grid-column: 1 / -1;
  grid-template-columns: repeat(6, 1fr);
  gap: 1rem;
  padding-top: 1rem;
  border-top: 3px double var(--foreground);
}

figure { margin: 0 }
figcaption { font: italic 0.95rem var(--font-heading); text-align: center }
figcaption b { display: block; font-style: normal }

@media (max-width: 52rem) {
  .cover { grid-template-columns: 1fr; gap: 1.5rem }
  .specimens { grid-template-columns: repeat(3, 1fr) }
}
