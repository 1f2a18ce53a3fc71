header {
  display: flex;
  flex-wrap: wrap;
  grid-column: 1 / -1;
  align-items: center;
  justify-content: space-between;
  gap: 0.2rem 1.5rem;
  color: var(--cream);
}

h1 { margin: 0; color: inherit; font-size: 1.45rem; line-height: 1.15; }

hgroup { display: block; }

hgroup p {
  margin: 0;
  color: var(--wattle);
  font-size: 0.68rem;
  font-weight: 700;
  letter-spacing: 0.18em;
  text-transform: uppercase;
}

.who { display: flex; align-items: center; gap: 0.6rem; min-width: 0; }
.who button { flex: none; background: rgb(0 0 0 / 0.35); }
.who button:hover { background: rgb(255 255 255 / 0.15); }
.name { margin: 0; color: var(--wattle); font-weight: 700; white-space: pre-wrap; overflow-wrap: anywhere; }

.testing {
  flex: none;
  margin: 0;
  padding: 0.1rem 0.6rem;
  border-radius: 0.3rem;
  background: var(--wattle);
  color: var(--ink);
  font-weight: 700;
}

.progress p { margin: 0 0 0.2rem; font-size: 0.8rem; }
.pips { display: flex; gap: 0.2rem; }
.pips span { flex: 1; height: 0.4rem; border-radius: 1rem; background: rgb(255 255 255 / 0.2); }
.pips .current { background: var(--cream); }
.pips .right { background: #6fd39c; }
.pips .wrong { background: #e8613a; }

.tools { display: flex; align-items: center; gap: 0.2rem; }
.ways { display: flex; padding: 0.15rem; border-radius: 2rem; background: rgb(0 0 0 / 0.35); }

button { border: 0; border-radius: 2rem; background: none; box-shadow: none; color: inherit; }
button:hover { background: rgb(255 255 255 / 0.15); }
button:focus-visible { outline: 3px solid var(--wattle); }
button[aria-pressed="true"] { background: var(--cream); color: var(--ink); }

@media (max-width: 760px) {
  header { column-gap: 0.3rem; padding-inline: 0.3rem; }
  hgroup, .who { flex-basis: 100%; }
  .who button { min-height: 1.8rem; padding: 0 0.6rem; font-size: 0.72rem; }
  .name, .testing { font-size: 0.8rem; }
  hgroup p { display: none; }
  h1 { font-size: 1.05rem; }
  .progress p { font-size: 0.7rem; }
  .tools { gap: 0; }
  .ways button { min-height: 1.8rem; padding: 0 0.5rem; font-size: 0.72rem; }
}
