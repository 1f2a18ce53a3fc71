.drawer {
  display: grid;
  gap: 0.5rem;
  margin-inline: 1rem;
  padding: 0.7rem 0.7rem 0.6rem;
  border-bottom: 0.8rem solid #7d858a;
  border-radius: 0 0 0.9rem 0.9rem;
  background: linear-gradient(#23272a, #454b50 1.2rem);
  box-shadow: 0 0.7rem 1.2rem rgb(0 0 0 / 0.45);
  animation: slide-open 0.35s ease-out;
}

@keyframes slide-open {
  from { translate: 0 -35%; }
}

.notes,
.coins {
  display: grid;
  grid-auto-columns: minmax(0, 1fr);
  grid-auto-flow: column;
  gap: 0.5rem;
}

.slot {
  display: grid;
  grid-template-columns: minmax(0, 1fr);
  justify-items: center;
  gap: 0;
  padding: 0.15rem 0 0.3rem;
  overflow: hidden;
  border-radius: 0.4rem;
  background: #181b1d;
  box-shadow: inset 0 0.25rem 0.6rem black, 0 1px 0 rgb(255 255 255 / 0.15);
  opacity: 1;
}

.coins .slot { border-radius: 0.4rem 0.4rem 1.5rem 1.5rem; }
.slot:focus-visible { outline: 3px solid var(--wattle); }
.slot[aria-disabled="false"]:hover { background: #2b3134; }
.slot:active .lying:last-child { scale: 1.1; }

.heap {
  display: grid;
  grid-template: minmax(0, 1fr) / 0;
  place-items: center;
  height: 5.5em;
  font-size: clamp(0.8rem, 2.1vh, 1.1rem);
}

.notes .heap {
  height: 3.1em;
  font-size: clamp(1.1rem, 3.1vh, 1.6rem);
}

.lying { grid-area: 1 / 1; }

/* Half-covered figures would only make the top coin harder to read. */
.coins .lying:not(:last-child) :global(.face) { color: transparent; text-shadow: none; filter: brightness(0.82); }

.bare {
  color: #858d92;
  font: 700 1.3rem var(--font-heading);
}

.stock {
  color: #b4bcc0;
  font-size: 0.75rem;
  line-height: 1.2;
  white-space: nowrap;
}

.low {
  color: #ffb066;
  font-weight: 700;
}

@media (max-width: 760px) {
  .drawer { gap: 0.3rem; margin-inline: 0; padding: 0.5rem 0.35rem 0.35rem; }
  .notes, .coins { gap: 0.25rem; }
  .heap { height: 5.2em; font-size: 0.72rem; }
  .notes .heap { height: 3.7em; font-size: 0.75rem; }
  .bare { font-size: 1rem; }
  .stock { font-size: 0.68rem; }
  .coins .slot { border-radius: 0.4rem 0.4rem 0.8rem 0.8rem; }
}
