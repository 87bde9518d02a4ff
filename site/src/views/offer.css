.outcomes { margin: 0; padding: 0; list-style: none }

li {
  display: grid;
  grid-template-columns: 6rem 1fr;
  gap: 1rem;
  align-items: center;
  margin: 0;
  padding-block: 0.25rem;
  border-top: 1px solid var(--border);
}

small { display: block; color: var(--muted-foreground) }
.price { padding-top: 1rem; border-top: 2px dashed var(--signal) }
.price strong { white-space: nowrap }

/* On the narrowest phones, this keeps Spend clear of where its dialog puts the yes. */
@media (max-width: 22rem) {
  .price button.large { padding-inline: 0.625rem }
}
