.steel { fill: #46464b; }
.glass { fill: #bfe0ea; }
.sails { animation: turn 14s linear infinite; }

@keyframes turn {
  to { rotate: 360deg; }
}
