.suggestion { display: grid; gap: 0.6rem; padding: 0.9rem 1rem 1rem }

header { display: flex; flex-wrap: wrap; align-items: baseline; justify-content: space-between; column-gap: 1rem }
h3 { margin: 0; color: var(--muted-foreground); font-size: 0.75rem; letter-spacing: 0.06em; text-transform: uppercase }

ul { display: grid; gap: 0.5rem; margin: 0; padding: 0 }
li { display: flex; align-items: center; gap: 0.25rem; margin: 0 }
li > div { display: grid; flex: 1 }

.fuel-needed { margin: 0; color: var(--unexplained); font-size: 0.85rem }

footer { margin: 0; display: grid; grid-template-columns: 1fr 1fr; gap: 1.25rem; color: var(--muted-foreground) }

.bar {
  position: relative;
  height: 0.5rem;
  margin-top: 0.25rem;
  border-inline: 2px solid var(--muted-foreground);
  background: linear-gradient(var(--muted-foreground) 0 0) center / 1px 100% no-repeat, var(--border);
}

.needle {
  position: absolute;
  top: 50%;
  width: 0.8rem;
  height: 0.8rem;
  border: 2px solid var(--card);
  border-radius: 50%;
  background: var(--primary-text);
  translate: -50% -50%;
}
