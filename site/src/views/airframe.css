.airframe {
  fill: #183f68;
  stroke: var(--blueprint-line);
  stroke-width: 1.75;
  stroke-linecap: round;
  stroke-linejoin: round;
}

.glass { fill: #2d5f92; stroke-width: 1.25 }
.detail { fill: none; stroke-width: 1.25; opacity: 0.6 }
.strut { fill: none; stroke-width: 3.5 }
