.ledger { grid-column: 1 / -1; --background: var(--cream); --card: var(--cream); }

.mistake { color: var(--faded); }
.costly { color: var(--ochre); font-weight: 700; }

.net {
  margin: 0;
  padding: 0.5rem 0.75rem 0;
  border-top: 1px solid var(--ink);
  font-size: 0.95rem;
  text-align: end;
}

.net b { margin-left: 1rem; }
