.safe {
  display: flex;
  align-items: center;
  gap: 0.8rem;
  margin: 0.5rem 1rem 0;
  color: var(--cream);
}

button {
  flex: none;
  border: 0;
  background: var(--cream);
  color: var(--ink);
  font-weight: 700;
}

button:enabled:hover { background: var(--wattle); }
button:focus-visible { outline: 3px solid var(--wattle); }

p { margin: 0; line-height: 1.3; }
b { color: var(--wattle); }
.kept { font-size: 0.8rem; font-style: italic; }

@media (max-width: 760px) {
  .safe { margin-inline: 0.35rem; }
}
