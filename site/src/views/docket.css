.docket {
  grid-area: docket;
  align-self: center;
  padding: 0.7rem 0.8rem;
  border-top: 3px dotted #b98a55;
  rotate: -1.5deg;
}

dl { display: block; margin: 0.3rem 0 0; }

dl div {
  display: flex;
  align-items: baseline;
  justify-content: space-between;
  gap: 0.4rem;
  padding-block: 0.15rem;
}

dt, dd { margin: 0; color: inherit; font-size: inherit; }

.item {
  border-bottom: 1px solid #c3d6e3;
  color: var(--biro);
  font-size: 0.85rem;
}

.total { font-weight: 700; }
.total dd { font: 700 1.8rem/1.3 var(--font-heading); }
.rounded { color: var(--ochre); font-weight: 700; }

.payment {
  grid-area: payment;
  display: grid;
  place-content: center;
  justify-items: center;
  gap: 0.55rem;
  animation: put-down 0.4s ease-out;
}

@keyframes put-down {
  from { opacity: 0; translate: 0 -2rem; }
}

.tendered,
.extra {
  display: flex;
  flex-wrap: wrap;
  align-items: center;
  justify-content: center;
  gap: 0.2rem;
}

.tendered { padding-top: 0.7em; font-size: 1.8rem; }
.tendered.many { font-size: 1rem; row-gap: 1em; }
.offered { margin-top: -0.7em; rotate: 4deg; }
.offered:nth-child(even) { rotate: -4deg; }

p {
  margin: 0;
  padding: 0.15rem 0.7rem;
  border-radius: 1rem;
  background: #3d2412;
  color: var(--cream);
  font-size: 0.85rem;
  text-align: center;
}

strong { font-size: 1.1rem; }

@media (max-width: 760px) {
  .docket { padding: 0.3rem 0.6rem; }
  h2 { display: none; }
  .item { padding-block: 0; font-size: 0.75rem; }
  .total dd { font-size: 1.4rem; }
  .tendered { font-size: 0.95rem; }
  .tendered.many, .extra { font-size: 0.7rem; }
}
