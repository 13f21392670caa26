@import "stet/look";

@palette { color: #1c5a96; gray: cool }

:root {
  --radius: 8px;
  --font-size: 0.9375rem;
  --blueprint: #0f2c4c;
  --blueprint-ink: #e9f2fc;
  --blueprint-line: #9dbfe4;

  /* These three mean the same wherever they're used. */
  --unexplained: light-dark(#8f5200, #ffc24b);
  --installed: light-dark(#0a7150, #62e3b0);
  --removed: light-dark(#b32a55, #ff9db8);
}

body {
  min-height: 100dvh;
  background: light-dark(#f1f4f8, #0c1118);
  font-variant-numeric: tabular-nums;

  /* Unlike break-word, this also stops a long word from widening its column. */
  overflow-wrap: anywhere;
}

.app {
  max-width: 88rem;
  margin-inline: auto;
  padding: 0 clamp(0.75rem, 2.5vw, 2rem) 3rem;
}

.steps { margin-bottom: 1.25rem; gap: clamp(0.6rem, 2.6vw, 2rem); font-size: clamp(0.8rem, 3.4vw, 1rem) }

/* The summary stays in sight beside whatever is being worked on. */
.bench {
  display: grid;
  grid-template-columns: minmax(0, 1fr);
  align-items: start;
  gap: 1.5rem;
}

@media (min-width: 62rem) {
  .bench { grid-template-columns: minmax(0, 3fr) minmax(27rem, 2fr) }
}

.fields {
  display: grid;
  grid-template-columns: repeat(2, minmax(0, 1fr));
  align-items: start;
  gap: 0.75rem 1rem;
}

.section-heading {
  display: flex;
  flex-wrap: wrap;
  align-items: start;
  gap: 0.5rem;
}

.section-heading hgroup { flex: 1 1 18rem }
.section-heading p { max-width: 46rem }

form [role="option"] { white-space: normal }

/* A form's Delete button keeps its distance from Save. */
.apart { margin-inline-end: auto }

.installed { color: var(--installed) }
.removed { color: var(--removed) }

@media print {
  html, body { min-height: 0; background: none }
  .app { padding: 0 }
  .steps { display: none }
}
