header {
  display: flex;
  align-items: baseline;
  justify-content: space-between;
  gap: 1rem;
  border-bottom: 3px double var(--foreground);
}

.folio { font: italic 1.1rem var(--font-heading); white-space: nowrap }
.folio b { color: var(--signal); font-size: 2.75rem; font-style: normal; line-height: 1.1 }

.opening { display: grid; grid-template-columns: 3fr 2fr; gap: 1rem 1.5rem; align-items: center }
figure { width: 100%; max-width: 18rem; margin: auto; border: 1px solid var(--border) }
.why { margin-top: 0.5rem; font: 1.15rem / 1.45 var(--font-heading) }

.cure { padding-top: 1rem; border-top: 1px solid var(--border) }
.remedy { margin-block: 0.15rem 0.6rem; font: 700 1.35rem / 1.25 var(--font-heading) }
ol { display: grid; gap: 0.35rem; margin: 0; padding-inline-start: 1.4rem }
li { margin: 0 }
li::marker { color: var(--signal); font-weight: 700 }

/* It hangs from the top, so that the arrows stay under her thumb as the pages change in length. */
.reader { width: min(46rem, 100% - 1rem); max-width: none; margin-top: 3vh; background: var(--card) }

@media (max-width: 36rem) {
  .opening { grid-template-columns: 1fr }
}
