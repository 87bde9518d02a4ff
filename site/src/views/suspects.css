h3.eyebrow { margin: 1rem 0 0.15rem }
ul { display: grid; margin: 0; padding: 0; list-style: none }
li { margin: 0; font: 600 1.1rem var(--font-heading) }

button {
  display: flex;
  flex-wrap: wrap;
  align-items: baseline;
  justify-content: start;
  gap: 0 0.3rem;
  width: 100%;
  padding-block: 0.3rem;
  font: inherit;
}

button:hover .page-number { color: var(--signal) }
.tried { font-family: var(--font-sans) }
.leader { flex: 1; border-bottom: 1px dotted var(--input) }
.page-number { color: var(--muted-foreground); font-size: 0.85em; font-weight: 400; white-space: nowrap }

/* The line is a background, so that it can be drawn across the name as a pen would. */
.name {
  background: linear-gradient(var(--signal), var(--signal)) 0 58% / 0 1.5px no-repeat;
  transition: background-size 0.5s, color 0.5s;
  white-space: nowrap;
}

.struck .name { background-size: 100% 1.5px; color: var(--muted-foreground); font-weight: 400 }

@media print, (forced-colors: active) {
  .struck .name { text-decoration: line-through }
}

@media (max-width: 52rem) {
  ul { grid-template-columns: repeat(auto-fill, minmax(9.5rem, 1fr)); column-gap: 0.75rem }
  li { font-size: 1rem }
  .leader, .page-number { display: none }
}
