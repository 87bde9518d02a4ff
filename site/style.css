@import "stet/look";

@palette { color: #c2410c; gray: warm; buttons: ink }

/* The page is a field manual: ink on buff paper, with blue for fiber and orange for trouble. */
:root {
  --background: light-dark(#f4efe3, #171614);
  --card: light-dark(#fffdf7, #211f1c);
  --border: light-dark(#d6cdb9, #423e37);
  --muted-foreground: light-dark(#625b4e, #b0a897);
  --secondary: light-dark(#fffdf7, #211f1c);
  --input: light-dark(#7d7565, #918a7b);
  --signal: light-dark(#bb3e0a, #ff9457);
  --fiber: light-dark(#1d5fa8, #7db7f5);
  --fiber-tint: light-dark(#bcd8f3, #28496e);
  --glass: light-dark(#f1f6f7, #292d30);
  --metal: light-dark(#ded8ca, #4a463f);
  --glow: light-dark(#fde7b0, #5e4119);
  --radius: 4px;
  --font-size: 16px;
  --font-heading: Charter, "Bitstream Charter", "Sitka Text", Cambria, Georgia, serif;
  --gutter: clamp(0.875rem, 3vw, 2rem);
}

/* A leaf of the manual. */
.leaf {
  padding: var(--gutter);
  border: 1px solid var(--border);
  border-radius: var(--radius);
  background: var(--card);
  box-shadow: 3px 3px 0 var(--border);
}

.eyebrow {
  margin: 0;
  color: var(--muted-foreground);
  font: 700 0.75rem / 1.5 var(--font-sans);
  letter-spacing: 0.1em;
  text-transform: uppercase;
}

button:not(.primary, .ghost, .plain) { border: 1px solid var(--input) }

/* It's big enough for a thumb. */
button.large { min-height: 3rem; padding-inline: 1.25rem; font-size: 1rem }

@media (prefers-reduced-motion: reduce) {
  * { transition: none !important; animation: none !important }
}

h2 { font-family: var(--font-heading) }

/* What takes the focus when a step appears. Its scroll margin brings Back and the tail's gauge into
   view too, as far as that leaves it room of its own. On a small phone, a long recap and a warning
   can put 26rem between Back and the heading. */
.focus-target { outline: none; scroll-margin-top: min(28rem, 100dvh - var(--own-room, 4.5rem)) }

/* A heading with a note at its other end, and a line below both. */
.ruled {
  display: flex;
  align-items: baseline;
  justify-content: space-between;
  gap: 1rem;
  padding-bottom: 0.25rem;
  border-bottom: 1px solid var(--foreground);
}

.ruled h2 { margin: 0; font-size: 1.35rem }
.ruled p { color: var(--muted-foreground); font-size: 0.875rem }

/* The foot of an ending or of a finished fiber, which says what she has left. */
.outlook {
  display: flex;
  flex-wrap: wrap;
  align-items: center;
  justify-content: space-between;
  gap: 1rem;
  padding-top: 1rem;
  border-top: 3px double var(--foreground);
}

.outlook strong { color: var(--fiber); font: 700 2rem var(--font-heading) }
