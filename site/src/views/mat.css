.mat {
  grid-area: mat;
  display: grid;
  grid-template-rows: auto 1fr auto;
  gap: 0.3rem;
  min-height: 12.6rem;
  padding: 0.75rem 1rem;
  border-radius: 0.8rem;
  outline: 1px dashed rgb(255 255 255 / 0.25);
  outline-offset: -0.35rem;
  background: radial-gradient(at 50% 30%, #27614b, #1a4636);
  box-shadow: 0 0.15rem 0.3rem rgb(0 0 0 / 0.45);
  color: var(--cream);
}

.wrong { background: radial-gradient(at 50% 30%, #80331c, #5c2212); }

h2 { margin: 0; color: inherit; font-size: 1.6rem; }
.ending { font-style: italic; }

.prompt {
  display: flex;
  align-items: center;
  justify-content: space-between;
  gap: 0.3rem 0.6rem;
  min-height: 2.8rem;
  outline: none;
}

p { margin: 0; font-size: 1rem; line-height: 1.3; }
b { color: var(--wattle); }

/* Its height is fixed, so that no count moves the drawer. It borrows the gaps for a scroll bar. */
.pile { display: flex; align-items: center; align-self: center; min-width: 0; height: 5.75rem; margin-block: -0.3rem; }

/* A long count scrolls sideways. In a reversed row, scrolling starts from the latest piece. */
.strip {
  display: flex;
  flex-direction: row-reverse;
  align-items: center;
  height: 100%;
  overflow: auto hidden;
  scrollbar-color: #b9d6c6 transparent;
  scrollbar-width: thin;
}

.strip :global(.track) { flex: none; flex-wrap: nowrap; align-items: center; padding-inline: 3px; }

.hint { flex: 1; padding-inline: 0.5rem; color: #b9d6c6; font-size: 0.9rem; font-style: italic; text-align: center; }

.choices { display: flex; gap: 0.3rem; }

.choices button {
  padding-inline: 0.55rem;
  border: 0;
  background: var(--cream);
  color: var(--ink);
  font-size: 0.95rem;
  font-weight: 700;
  white-space: nowrap;
}

.choices button:hover { background: var(--wattle); }
button:focus-visible { outline: 3px solid white; }

footer { display: flex; justify-content: space-between; gap: 0.5rem; }
footer button { white-space: nowrap; }

footer button:not(.go) {
  border: 1px solid rgb(255 255 255 / 0.35);
  box-shadow: none;
  background: none;
  color: var(--cream);
}

@media (max-width: 760px) {
  .mat { min-height: 0; padding: 0.6rem 0.7rem; }
  .prompt { flex-direction: column; justify-content: center; min-height: 4.2rem; text-align: center; }
  .pile { height: 4.7rem; }
  p { font-size: 0.85rem; }
}
