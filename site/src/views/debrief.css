.debrief {
  display: flex;
  flex-wrap: wrap;
  gap: 0.8rem 1.5rem;
  margin-inline: 1rem;
  padding: 1.1rem 1.2rem 0.3rem;
  border-radius: 0 0 0.6rem 0.6rem;
}

ul {
  display: grid;
  flex: 1 1 20rem;
  align-content: start;
  gap: 0.6rem;
  margin: 0;
  padding: 0;
  list-style: none;
}

li { margin: 0; padding-left: 0.7rem; border-left: 4px solid var(--tone); }
b { color: var(--tone); font-size: 1rem; }
p { margin: 0; font-size: 0.95rem; }

.stumble { --tone: var(--ochre); }
.wobble { --tone: #8a6200; }
.clean { --tone: var(--gum); }

/* The button takes the focus. Off the screen, it would scroll the verdict out of sight. */
footer {
  position: sticky;
  bottom: 0;
  z-index: 2;
  display: flex;
  flex: 1 1 100%;
  align-items: center;
  justify-content: space-between;
  gap: 1rem;
  padding-block: 0.7rem;
  background: var(--cream);
  border-top: 1px dashed #cdb994;
}

footer button { flex: none; }
.working { color: var(--faded); }

@media (max-width: 760px) {
  .debrief { margin-inline: 0; padding: 0.8rem 0.8rem 0.2rem; }
  p { font-size: 0.85rem; }
}
