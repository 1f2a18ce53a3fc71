aside {
  display: grid;
  grid-template-columns: repeat(auto-fit, minmax(15rem, 1fr));
  align-items: start;
  gap: 1rem;
  padding-top: 0.4rem;
}

section { position: relative; padding: 1rem 1rem 0.8rem; }

/* A drawing pin. */
section::before {
  content: "";
  position: absolute;
  top: -0.25rem;
  left: calc(50% - 0.4rem);
  width: 0.8rem;
  height: 0.8rem;
  border-radius: 50%;
  background: radial-gradient(circle at 35% 30%, #ff9a7a, var(--ochre));
  box-shadow: 0 2px 2px rgb(0 0 0 / 0.4);
}

p { margin: 0; }

.boss {
  display: grid;
  gap: 0.4rem;
  background: #fcec9f;
  color: var(--biro);
  font: italic 1.02rem/1.3 Georgia, "Liberation Serif", serif;
  rotate: 1deg;
}

.signature { text-align: end; }

.skill {
  display: grid;
  grid-template-columns: 1fr auto;
  align-items: baseline;
  gap: 0.3rem;
  margin-top: 0.8rem;
}

h3 { margin: 0; font: 700 0.92rem var(--font-sans); }

.standing { color: var(--faded); font-size: 0.78rem; }
.standing-shaky { color: var(--ochre); font-weight: 700; }
.standing-solid { color: var(--gum); font-weight: 700; }

.marks { display: flex; grid-column: 1 / -1; gap: 0.35rem; }

.dot {
  display: grid;
  place-items: center;
  width: 1.4rem;
  height: 1.4rem;
  border-radius: 50%;
  background: #e9dec4;
  color: white;
  font-size: 0.8rem;
}

.mark-clean { background: var(--gum); }
.mark-wobble { background: var(--wattle); color: var(--ink); }
.mark-stumble { background: var(--ochre); }

.outlook {
  margin-top: 0.9rem;
  padding-top: 0.6rem;
  border-top: 1px dashed #cdb994;
  color: var(--biro);
  font-style: italic;
}

ol { margin: 0.4rem 0 0; padding-left: 1.6rem; }
li { margin: 0; }
