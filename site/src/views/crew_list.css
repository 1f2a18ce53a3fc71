.crew, .naming { background: var(--cream); color: var(--ink); }
.crew { width: min(68rem, 100vw - 1rem); max-width: none; }
.crew :global(:is(div, table, thead, tr, th, td)) { --row-background: transparent; background: none; }

/* Without this, the table would scroll sideways on a tablet. */
.crew :global(thead :is(th, th *)) { white-space: normal; }

h2 { font-size: 1.4rem; outline: none; overflow-wrap: anywhere; }
footer { display: flex; justify-content: space-between; }

.name { font-weight: 700; text-align: start; white-space: pre-wrap; overflow-wrap: anywhere; }
.here, .readiness { color: var(--faded); font-size: 0.8rem; font-weight: 400; white-space: nowrap; }
.readiness { display: block; }
.ready { color: var(--gum); font-weight: 700; }
.changes { display: flex; gap: 0.3rem; }
