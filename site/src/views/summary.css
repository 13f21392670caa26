.summary {
  display: grid;
  gap: 1rem;
  padding: clamp(1rem, 2.5vw, 1.75rem);
  border-radius: 14px;
  overflow: clip;
  color: var(--blueprint-ink);
  background:
    linear-gradient(#ffffff09 1px, transparent 1px) 0 0 / 24px 24px,
    linear-gradient(90deg, #ffffff09 1px, transparent 1px) 0 0 / 24px 24px,
    var(--blueprint);
}

@media (min-width: 62rem) and (min-height: 42rem) {
  .summary { position: sticky; top: 1rem }
}

.totals {
  display: grid;
  grid-template-columns: repeat(auto-fit, minmax(7.5rem, 1fr));
  gap: 0.75rem;
  margin: 0;
  border-top: 1px solid #ffffff30;
  padding-top: 1rem;
}

.totals :is(dt, dd) { margin: 0; color: var(--blueprint-line); font-size: 0.85rem }
.totals dt + dd { color: var(--blueprint-ink); font-size: 1.2rem; font-weight: 600 }
.totals > :last-child :is(dt, dd) { color: var(--unexplained) }

.waiting { width: 100%; max-width: 46rem; opacity: 0.45 }

.aircraft { margin: 0 0 -0.6rem; color: var(--blueprint-line); font-size: 0.8rem; letter-spacing: 0.08em; text-transform: uppercase }

.verdict h2 { margin: 0; color: var(--unexplained); font-size: clamp(1.4rem, 2.6vw, 2.1rem); line-height: 1.15 }
.verdict.settled h2 { color: var(--blueprint-ink) }
.verdict p { margin: 0.4rem 0 0; color: var(--blueprint-ink) }
