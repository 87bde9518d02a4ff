.recap { display: none; flex-wrap: wrap; gap: 0 0.6rem; margin-bottom: 0.75rem; font: 0.9rem / 1.3 var(--font-heading) }
del { color: var(--muted-foreground); text-decoration-color: var(--signal) }

@media (max-width: 52rem) {
  .recap { display: flex }
}
