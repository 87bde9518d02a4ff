.plate {
  display: block;
  width: 100%;
  height: auto;
  fill: none;
  stroke: var(--foreground);
  stroke-width: 1.6;
  stroke-linecap: round;
  stroke-linejoin: round;
}

.pen-glass { fill: var(--glass) }
.pen-core { fill: var(--fiber-tint); stroke: var(--fiber); stroke-width: 1 }
.pen-coating { fill: var(--fiber-tint) }
.pen-metal { fill: var(--metal) }
.pen-glow { fill: var(--glow); stroke: var(--signal); stroke-width: 1 }
.pen-guide { stroke: var(--muted-foreground); stroke-width: 1; stroke-dasharray: 3 4 }
.pen-mark { stroke: var(--signal); stroke-width: 2.4 }
.pen-good { stroke: var(--fiber); stroke-width: 2.4 }

/* A dark line has to be dark on a dark page too. */
.pen-blot { fill: #0c0a08; stroke: var(--signal); stroke-width: 1 }
