.scene {
  --high-sky: #4aa3dc;
  --low-sky: #d5ecf0;
  --sun-top: 6%;
  position: relative;

  /* The scene takes what the counter, the drawer and the safe leave of the window. */
  height: clamp(7.5rem, 100dvh - 38.3rem, 15rem);
  margin-inline: 0.4rem;
  overflow: hidden;
  border: 0.35rem solid #e9dcc0;
  border-bottom: 0;
  border-radius: 0.5rem 0.5rem 0 0;
  background: linear-gradient(var(--high-sky), var(--low-sky) 62%);
}

.hour-1 { --high-sky: #79acd6; --low-sky: #ffddb0; --sun-top: 34%; }
.hour-2 { --high-sky: #62abdc; --low-sky: #f3ead0; --sun-top: 22%; }
.hour-3, .hour-6 { --sun-top: 12%; }
.hour-7 { --high-sky: #6f9ccb; --low-sky: #ffd896; --sun-top: 24%; }
.hour-8 { --high-sky: #6b5b9e; --low-sky: #ffa05c; --sun-top: 45%; }

.sun {
  position: absolute;
  top: var(--sun-top);
  height: 20%;
  aspect-ratio: 1;
  border-radius: 50%;
  background: #fff8d8;
  box-shadow: 0 0 2rem 0.8rem #fff0b0aa;
  transition: left 1s, top 1s;
}

.land { position: absolute; width: 100%; height: 100%; }

.parked {
  position: absolute;
  right: 10%;
  bottom: 6%;
  width: auto;
  max-width: none;
  height: 42%;
  animation: pull-in 0.9s ease-out;
}

@keyframes pull-in {
  from { translate: 120% 0; }
}

.visitor {
  position: absolute;
  inset: 0;
  display: flex;
  align-items: start;
  padding-left: 1rem;
  animation: step-up 0.35s ease-out;
}

@keyframes step-up {
  from { opacity: 0; translate: -2rem 0; }
}

.portrait { flex: none; width: auto; height: 100%; aspect-ratio: 1; }

.bubble {
  position: relative;
  max-width: 27rem;
  margin: 0.8rem 0.4rem 0 0;
  padding: 0.55rem 0.9rem;
  border-radius: 0.8rem;
  background: white;
  filter: drop-shadow(0 2px 3px rgb(0 0 0 / 0.25));
}

.bubble::before {
  content: "";
  position: absolute;
  right: calc(100% - 1px);
  bottom: 0.6rem;
  width: 0.9rem;
  height: 1rem;
  background: inherit;
  clip-path: polygon(100% 0, 100% 85%, 0 100%);
}

p { margin: 0; font-size: 1rem; line-height: 1.3; }
b { display: block; color: var(--ochre); }

/* This lies over the road, so that the drawer doesn't move when it goes. */
.alert { position: absolute; inset: auto 0 0; padding: 0.2rem 0.4rem; border-radius: 0; }

@media (max-width: 760px) {
  .scene { height: 6.6rem; }
  .visitor { padding-left: 0; }
  .bubble { margin-top: 0.3rem; padding: 0.3rem 0.6rem; }
  .bubble h2 { font-size: 0.6rem; }
  .parked { right: 0; height: 34%; }
  p { font-size: 0.8rem; }
}
