h2 { margin: 0; font-size: clamp(1.45rem, 4vw, 2.1rem); line-height: 1.15 }

.stages { display: flex; gap: 0.35rem; margin: 0 0 0.5rem; padding: 0; list-style: none }

li {
  display: flex;
  flex: 1 1 auto;
  align-items: center;
  gap: 0.35rem;
  margin: 0;
  padding-bottom: 0.4rem;
  border-bottom: 3px solid var(--border);
  color: var(--muted-foreground);
  font-size: clamp(0.75rem, 2.5vw, 0.9rem);
}

li[aria-current] { border-color: currentColor; color: var(--fiber); font-weight: 700 }
li[aria-current].costly { color: var(--signal) }

.second-looks { display: grid; gap: 0.5rem; padding: 0.875rem; border-radius: var(--radius); background: var(--background) }
.second-looks p { margin: 0 }

.caveat { margin: 0; padding-inline-start: 0.75rem; border-inline-start: 3px solid var(--signal); font-size: 0.9rem }

/* It has to be in view wherever she pressed. */
.refusal { position: sticky; top: 0; z-index: 1; margin: 0 }

@media (max-width: 36rem) {
  li { flex: 1; flex-direction: column; gap: 0.2rem; line-height: 1.2; text-align: center }
}
