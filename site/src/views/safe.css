/* Its height is fixed, since a page that shrank as she took the $50 note could slide. */
.safe {
  display: flex;
  align-items: center;
  gap: 0.8rem;
  height: 2rem;
  margin: 0.5rem 1rem 0;
  color: var(--cream);
}

button {
  flex: none;
  border: 0;
  background: var(--cream);
  color: var(--ink);
  font-weight: 700;
}

button:enabled:hover { background: var(--wattle); }
button:focus-visible { outline: 3px solid var(--wattle); }

p { margin: 0; line-height: 1.3; }
b { color: var(--wattle); }
.kept { font-size: 0.8rem; font-style: italic; }

@media (max-width: 760px) {
  .safe { height: 2.8rem; margin-inline: 0.35rem; }
}
