svg { display: block; width: 100%; overflow: visible; font-size: 16px }
text { fill: currentColor }
line { stroke: currentColor }

/* The drawing shrinks with the screen, so its lettering has to grow. */
@media (max-width: 36rem) {
  svg { font-size: 24px }
}

.stations { color: var(--blueprint-line); font-size: 0.88em; text-anchor: middle }
.datum { stroke-dasharray: 12 4 2 4; opacity: 0.6 }

.burden { color: var(--unexplained); fill: currentColor; font-size: max(22px, 1.2em); font-weight: 700 }
.burden rect { opacity: 0.22 }

.pin :is(circle, path) { stroke: currentColor; stroke-width: 2 }
.pin circle { fill: var(--blueprint) }
.pin line { stroke-dasharray: 3 4 }
.pin text { stroke: var(--blueprint); stroke-width: 6; paint-order: stroke }

.confirmed circle { fill: currentColor }
.pin.confirmed path { stroke: var(--blueprint) }
.confirmed line { stroke-dasharray: none }
