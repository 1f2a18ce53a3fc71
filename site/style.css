@import "stet/look";

@palette { color: #a8401f; gray: warm }

:root {
  --font-heading: Rockwell, "Roboto Slab", "Bookman Old Style", "DejaVu Serif", serif;
  --ink: #2d2018;
  --faded: #6d5c4e;
  --biro: #23417c;
  --cream: #fcf5e4;
  --wattle: #f7c948;
  --ochre: #a8401f;
  --gum: #27704e;
}

/* The walls are corrugated iron. */
body {
  min-height: 100dvh;
  background: repeating-linear-gradient(90deg, #1c3236 0, #254045 14px, #1c3236 28px);
  font-variant-numeric: tabular-nums lining-nums;
}

h2 { font-family: var(--font-heading); }

/* Two quick taps take two coins, and don't zoom. */
button { touch-action: manipulation; }

.roadhouse {
  display: grid;
  grid-template-columns: minmax(0, 1fr) 16rem;
  align-items: start;
  gap: 0.6rem 1.2rem;
  max-width: 82rem;
  margin-inline: auto;
  padding: 0.6rem 1rem 1rem;
  background: none;
  color: var(--ink);
}

.paper {
  border-radius: 0.2rem;
  background: var(--cream);
  box-shadow: 0 0.15rem 0.4rem rgb(0 0 0 / 0.35);
}

/* A question may have a long name in it. */
dialog.confirm { overflow-wrap: anywhere; }

.caption {
  margin: 0;
  color: var(--faded);
  font: 700 0.7rem/1.4 var(--font-sans);
  letter-spacing: 0.1em;
  text-transform: uppercase;
}

/* The one button that moves the shift along. */
button.go {
  padding-inline: 1.2rem;
  border-color: transparent;
  background: var(--wattle);
  box-shadow: 0 0.15rem 0 #a87f14;
  color: var(--ink);
  font-weight: 700;
}

button.go:hover { background: #ffdb70; }

@media (max-width: 1180px) {
  .roadhouse { grid-template-columns: minmax(0, 1fr); }
}

@media (max-width: 760px) {
  .roadhouse { gap: 0.4rem; padding: 0.3rem 0.3rem 1rem; }
}

@media (prefers-reduced-motion: reduce) {
  * { animation: none !important; transition: none !important; }
}
