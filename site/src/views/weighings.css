.wheel { border-top: 1px solid var(--border); padding-top: 0.75rem; row-gap: 0.25rem }

/* The summary changes height as the form is filled in, so in one column it goes underneath. */
@media (width < 62rem) {
  .weighings { order: -1 }
}

output { color: var(--muted-foreground); font-size: 0.85rem }
