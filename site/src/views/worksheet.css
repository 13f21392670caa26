.review { display: grid; grid-template-columns: minmax(0, 1fr); align-items: start; gap: 1.5rem }

@media screen and (min-width: 62rem) {
  .review { grid-template-columns: minmax(0, 58rem) 19rem; justify-content: center }
  aside { position: sticky; top: 1rem }
}

.paper {
  padding: clamp(1rem, 4vw, 3rem);
  color: var(--foreground);
  background: white;
  box-shadow: 0 1px 3px #0f2c4c22, 0 12px 32px #0f2c4c14;
}

h2 { margin: 0; font-size: 1.5rem }
h3 { margin: 1.75rem 0 0.25rem; break-after: avoid }
small { color: var(--muted-foreground); font-size: 0.85em; font-weight: 400 }
span > small { display: inline-block }
span > .caution { display: block; color: var(--unexplained); font-weight: 600 }

.outcome { margin-top: 1rem; padding: 0.75rem 1rem; border: 1px solid var(--unexplained); background: #fff6e0 }
.outcome.settled { border-color: var(--border); background: #f1f4f8 }
.tolerances { margin: 0 0 0.25rem; break-after: avoid }
.remarks { white-space: pre-wrap }

/* A figure is never cut short. On paper its column widens, and on the screen it wraps. */
.paper :global(td.numeric) { white-space: normal; overflow-wrap: break-word }

.row-total, .row-unexplained { font-weight: 700 }
.row-unexplained { color: var(--unexplained) }
.paper :global(tr:has(.row-confirmed)) { --row-background: #edf4fc }
.paper :global(tr:has(.row-unexplained)) { --row-background: #fff6e0 }

footer { display: grid; grid-template-columns: 1fr 1fr; gap: 1rem 2rem; margin-top: 3.5rem; break-inside: avoid }
footer small { grid-column: 1 / -1 }
.signature { margin: 0; padding-top: 0.25rem; border-top: 1px solid }
.signature strong { display: block }

@media print {
  aside { display: none }
  .review { display: block }
  .paper { padding: 0; box-shadow: none; font-size: 9.5pt }
  .paper :global(.data-table) { margin-inline: 0; padding-inline: 0 }
  .paper :global(:is(th, td)) { height: auto; padding-block: 2pt; font-size: 9.5pt }
}
