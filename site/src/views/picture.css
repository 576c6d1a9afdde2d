.picture { display: block; width: 100%; color: var(--ink); fill: currentColor; }
.red { color: var(--red-shaded); }
.holes { fill: var(--lamplight); }

.line {
  fill: none;
  stroke: currentColor;
  stroke-width: 1.8;
  stroke-linecap: round;
  stroke-linejoin: round;
}

.slits { stroke: var(--lamplight); stroke-width: 1.5; }
.sleeves { stroke-width: 9; }
.sleeve-edges { stroke: var(--lamplight); stroke-width: 11.5; }
