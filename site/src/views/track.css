.track {
  display: flex;
  flex-wrap: wrap;
  gap: 0.2em 0.3em;
  min-height: 5.4em;
  margin: 0;
  padding: 0;
  font-size: 0.9rem;
  list-style: none;
  outline: none;
}

/* A long count shrinks, so that more of it fits on a row. */
.track:has(li:nth-child(8)) { font-size: 0.74rem; min-height: 4.86rem; }

li {
  display: grid;
  grid-template-rows: 3.8em 1.6em;
  place-items: center;
  margin: 0;
  animation: lay-down 0.18s ease-out;
}

@keyframes lay-down {
  from { opacity: 0; translate: 0 2rem; scale: 1.3; }
}

button { display: grid; padding: 0; background: none; font-size: 1em; }
button:hover { translate: 0 0.15em; }
button:focus-visible { outline: 3px solid var(--wattle); }

.from { font-style: italic; opacity: 0.85; }

.figure {
  padding: 0 0.35em;
  border-radius: 0.8em;
  font-weight: 700;
  line-height: 1.6;
}

.whole { background: var(--wattle); color: var(--ink); }

@media (max-width: 760px) {
  .track { min-height: 4.1rem; font-size: 0.75rem; }
  .track:has(li:nth-child(6)), .track:has(li:nth-child(8)) { min-height: 4.1rem; font-size: 0.64rem; }
}
