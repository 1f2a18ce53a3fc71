.cash {
  display: inline-block;
  flex: none;
  font-family: var(--font-heading);
  font-weight: 700;
  line-height: 1;
  filter: drop-shadow(0 0.08em 0.07em rgb(0 0 0 / 0.5));
  user-select: none;
}

.face {
  position: relative;
  display: grid;
  place-items: center;
}

/* The coins keep their real proportions, so the $2 is smaller than the $1. */
.cash-coin {
  --shine: #fbfcfd;
  --metal: #c5cad0;
  --rim: #8a9199;
  color: #30363c;
}

.cash-coin .face {
  width: calc(var(--millimetres) * 0.115em);
  aspect-ratio: 1;
  border-radius: 50%;
  background:
    radial-gradient(closest-side, transparent 80%, var(--rim) 84%, var(--shine) 89%, transparent 94%),
    linear-gradient(140deg, var(--shine) 10%, var(--metal) 55%, var(--rim));
  letter-spacing: -0.03em;
  text-shadow: 0 0.06em 0 var(--shine);
}

.cash-five_cents { --millimetres: 19.4; }
.cash-ten_cents { --millimetres: 23.6; }
.cash-twenty_cents { --millimetres: 28.6; }
.cash-fifty_cents { --millimetres: 31.6; }
.cash-one_dollar { --millimetres: 25; }
.cash-two_dollars { --millimetres: 20.5; }

.cash-fifty_cents .face {
  border-radius: 0;
  clip-path: polygon(
    37% 0, 63% 0, 87% 13%, 100% 37%, 100% 63%, 87% 87%,
    63% 100%, 37% 100%, 13% 87%, 0 63%, 0 37%, 13% 13%
  );
}

.cash-one_dollar,
.cash-two_dollars {
  --shine: #fdf0b8;
  --metal: #e0b84e;
  --rim: #9f7a22;
  color: #4a3406;
}

/* A polymer note: a clear window from top to bottom, a burst of wattle and fine engraved rings. */
.cash-note .face {
  width: 3.9em;
  height: 1.95em;
  padding-left: 0.28em;
  justify-items: start;
  border-radius: 0.1em;
  font-size: 1.2em;
  color: color-mix(in srgb, var(--dye) 28%, black);
  background:
    radial-gradient(circle at 68% 26%, #ffe066 0.11em, transparent 0.125em),
    radial-gradient(circle at 65% 42%, #ffe066 0.07em, transparent 0.085em),
    radial-gradient(ellipse 0.14em 0.3em at 68% 72%, var(--dye) 90%, transparent),
    linear-gradient(94deg, transparent 60%, rgb(255 255 255 / 0.7) 60.5% 75%, transparent 75.5%),
    repeating-radial-gradient(circle at 95% 55%, rgb(255 255 255 / 0.22) 0 0.04em, transparent 0.07em 0.17em),
    linear-gradient(100deg, color-mix(in srgb, var(--dye) 42%, white), var(--dye) 75%);
  box-shadow: inset 0 0 0 0.06em rgb(255 255 255 / 0.45);
}

.cash-hundred_dollars .face { padding-left: 0.15em; letter-spacing: -0.1em; }

.cash-five_dollars { --dye: #c569b2; }
.cash-ten_dollars { --dye: #3595d2; }
.cash-twenty_dollars { --dye: #e8573a; }
.cash-fifty_dollars { --dye: #e2b422; }
.cash-hundred_dollars { --dye: #3fa56d; }
