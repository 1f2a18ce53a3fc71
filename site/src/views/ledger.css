.ledger { grid-column: 1 / -1; }
.ledger :global(:is(div, table, thead, tr, th, td)) { --row-background: transparent; background: none; }
.ledger :global(:is(th, td)) { height: auto; padding-block: 0.4rem; }

.mistake { color: var(--faded); }
.costly { color: var(--ochre); font-weight: 700; }

.net {
  margin: 0;
  padding: 0.5rem 0 0;
  border-top: 1px solid var(--ink);
  font-size: 0.95rem;
  text-align: end;
}

.net b { margin-left: 1rem; }

/* A phone has room for the change and the mistake, but not for what led to them. */
@media (max-width: 760px) {
  .ledger :global(tr > :is(:nth-child(2), :nth-child(3), :nth-child(6))) { display: none; }
}
