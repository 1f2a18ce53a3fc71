.counter {
  position: relative;
  z-index: 1;
  display: grid;
  grid-template: "docket mat payment" / 12.5rem minmax(0, 1fr) 10.5rem;
  gap: 1rem;
  padding: 0.8rem 1rem;
  border-bottom: 0.55rem solid #7b4a22;
  border-radius: 0.3rem;
  background:
    repeating-linear-gradient(0.6deg, rgb(90 45 10 / 0.08) 0 2px, transparent 3px 11px),
    repeating-linear-gradient(-0.8deg, rgb(255 230 190 / 0.09) 0 5px, transparent 8px 29px),
    linear-gradient(#b57c43, #cb975b);
  box-shadow: 0 0.3rem 0.6rem rgb(0 0 0 / 0.45);
}

@media (max-width: 940px) {
  .counter {
    grid-template: "docket payment" "mat mat" / minmax(0, 1fr) minmax(0, 1fr);
    gap: 0.55rem;
    padding: 0.55rem;
  }
}
