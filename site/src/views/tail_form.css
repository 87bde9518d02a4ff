.fields { display: grid; grid-template-columns: 1fr 1fr; gap: 1rem; align-items: start }
label { font-size: 0.95rem; white-space: nowrap }
input { width: 100%; min-height: 3rem; background: var(--card); font-size: 1.35rem }
small { display: block; margin-top: 0.35rem; color: var(--muted-foreground) }
input:user-invalid { border-color: var(--signal) }

/* It keeps its height, so that the button below doesn't move as she types. */
.preview { display: grid; align-items: center; min-height: 3.25rem }
