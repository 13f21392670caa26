.wheel { border-top: 1px solid var(--border); padding-top: 0.75rem; row-gap: 0.25rem }

output { color: var(--muted-foreground); font-size: 0.85rem }
