.help { width: min(36rem, 100vw - 1rem); background: var(--cream); color: var(--ink); }

h2 { font-size: 1.4rem; outline: none; }
h3 { margin: 1rem 0 0.3rem; font-size: 1.05rem; }
ol { margin: 0 0 1rem; padding-left: 1.3rem; font-size: 0.95rem; }
li + li { margin-top: 0.6rem; }
li::marker, b { color: var(--ochre); font-weight: 700; }
footer { display: flex; justify-content: end; }
