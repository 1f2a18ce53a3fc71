.cash-up {
  --tone: var(--gum);
  display: grid;
  grid-template-columns: minmax(0, 1fr) 17rem;
  gap: 1rem 2.5rem;
  padding: 1.2rem 1.6rem;
  border-top: 0.5rem solid var(--tone);
}

.out { --tone: var(--ochre); }

header {
  display: flex;
  flex-wrap: wrap;
  grid-column: 1 / -1;
  align-items: center;
  justify-content: space-between;
  gap: 0.7rem;
  outline: none;
}

h2 { margin: 0; color: var(--tone); font-size: clamp(1.35rem, 4vw, 2rem); }
.remark { margin: 0; font-size: 1rem; }
.result { margin: 0.4rem 0 0; color: var(--ochre); font: 700 1.25rem var(--font-heading); }
.passed { color: var(--gum); }
.next { display: flex; flex-wrap: wrap; gap: 0.5rem; }

ul {
  display: grid;
  grid-template-columns: repeat(6, 1fr);
  gap: 0.5rem 0;
  margin: 0.5rem 0 0;
  padding: 0;
  list-style: none;
}

li {
  display: grid;
  grid-template: 3.1rem auto / auto auto;
  justify-content: center;
  gap: 0 0.4rem;
  margin: 0;
  font-size: 0.82rem;
}

li > :global(.cash) { grid-column: 1 / -1; place-self: center; }
.times { color: var(--faded); text-align: end; }
.gone > :global(.cash) { opacity: 0.3; }

dl { display: block; margin: 0.3rem 0 0; font-size: 0.95rem; }
dl div { display: flex; justify-content: space-between; padding-block: 0.1rem; }
dt, dd { margin: 0; color: inherit; font: inherit; }
.sum { border-top: 1px solid var(--ink); font-weight: 700; }
.discrepancy { color: var(--tone); }

@media (max-width: 940px) {
  .cash-up { grid-template-columns: minmax(0, 1fr); padding: 0.9rem; }
  ul { grid-template-columns: repeat(auto-fill, minmax(5.2rem, 1fr)); }
}
