.envelope {
  display: grid;
  grid-template-columns: auto 1fr;
  align-items: baseline;
  gap: 0.25rem 0.75rem;
  margin: 0;
}

dt { color: var(--muted-foreground); font-weight: normal }
dt, dd { margin: 0 }

.letter {
  max-height: none;
  padding: 1.25rem 1.5rem;
  background: var(--sidebar);
  font: 1.0625rem / 1.5 var(--font-heading);
}
