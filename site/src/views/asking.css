.eyebrow strong { color: var(--signal); font-weight: inherit }
.reason { color: var(--foreground); font-weight: 600 }

.choices { display: grid; grid-template-columns: repeat(3, 1fr); gap: 0.75rem }
.of-2 { grid-template-columns: repeat(2, 1fr) }
.of-4 { grid-template-columns: repeat(4, 1fr); font-size: 0.95rem }

.choice {
  display: grid;
  align-content: start;
  justify-content: stretch;
  gap: 0;
  overflow: hidden;
  border: 1px solid var(--input);
  border-radius: var(--radius);
  white-space: normal;
  transition: box-shadow 0.15s;
}

.choice span {
  padding: 0.5rem 0.35rem;
  border-top: 1px solid var(--border);
  font-weight: 600;
  line-height: 1.25;
  text-align: center;
}

@media (hover: hover) {
  .choice:hover { box-shadow: 0 0 0 2px var(--foreground) }
}

button[aria-pressed="true"] { box-shadow: 0 0 0 3px var(--fiber) }

@media (max-width: 36rem) {
  .choices { grid-template-columns: repeat(2, 1fr); gap: 0.5rem; font-size: 0.875rem }
}
