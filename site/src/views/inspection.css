.inspection { gap: 1.75rem; outline: none }
section { gap: 0.75rem }

.advice { color: var(--muted-foreground) }
.advice strong { color: var(--foreground) }

.findings { display: grid; gap: 1rem; margin: 0; padding: 1rem }
.findings li { display: grid; grid-template-columns: 1fr auto; align-items: center; gap: 0.35rem; margin: 0 }
.findings div { display: grid }
.findings input { grid-column: 1 / -1 }

.drawn { border-color: var(--primary-text); box-shadow: 0 0 0 1px var(--primary-text) }
