.masthead {
  display: flex;
  align-items: center;
  gap: 0.25rem;
  padding-block: 1rem 0.5rem;
}

.masthead h1 {
  display: flex;
  flex: 1;
  margin: 0;
  align-items: center;
  gap: 0.5rem;
  font-size: clamp(1rem, 3.6vw, 1.35rem);
}

.welcome { margin: 0 0 0.5rem; color: var(--muted-foreground) }

@media print {
  .masthead, .welcome { display: none }
}
