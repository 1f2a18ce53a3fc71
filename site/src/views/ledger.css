.ledger { grid-column: 1 / -1; }
.ledger :global(:is(div, table, thead, tr, th, td)) { --row-background: transparent; background: none; }
.ledger :global(:is(th, td)) { height: auto; padding-block: 0.4rem; }

.mistake { color: var(--faded); }
.costly { color: var(--ochre); font-weight: 700; }

.net {
  margin: 0;
  padding: 0.5rem 0 0;
  border-top: 1px solid var(--ink);
  font-size: 0.95rem;
  text-align: end;
}

.net b { margin-left: 1rem; }

/* A phone has no room for the total or the payment, and her slips go on a line below their sale. */
@media (max-width: 760px) {
  .ledger :global(:is(table, thead, tbody)) { display: block; }

  .ledger :global(tr) {
    display: grid;
    grid-template-columns: repeat(4, minmax(var(--narrowest-cell, 0px), 1fr));
    padding-block: 0.4rem;
    border-bottom: 1px solid rgb(0 0 0 / 0.1);
  }

  /* A long figure takes the room that it needs from the rest of its row. */
  .ledger :global(tbody tr) { --narrowest-cell: min-content; column-gap: 0.3rem; }

  .ledger :global(thead th *) { overflow: visible; }
  .ledger :global(tr > :is(th, td)) { padding: 0; border: 0; box-shadow: none; }

  /* The table puts a column's heading in its header's aria-label, and in each cell's data-label. */
  .ledger :global(tr > :is([aria-label="In cash"], [data-label="In cash"])) { display: none; }
  .ledger :global(tr > :is([aria-label="Paid"], [data-label="Paid"])) { display: none; }
  .ledger :global(tr > :is([aria-label="Stumbled on"], [data-label="Stumbled on"])) { grid-area: 2 / 1 / auto / -1; }
  .ledger :global(tbody tr > [data-label="Stumbled on"]) { color: var(--ochre); }
}
