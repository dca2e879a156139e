.conditions { display: block; margin-block: 0 }
.conditions div { display: flex; align-items: baseline; justify-content: space-between; gap: 1rem; padding-block: 0.5rem }
.conditions div + div { border-top: 1px solid var(--border) }
.conditions dt { flex: none; color: var(--muted-foreground); font-weight: normal }
.conditions dd { margin: 0; text-align: end }

.when-to-ask { margin-top: 1rem }

.notes {
  margin-top: 0.75rem;
  padding: 0.75rem 1rem;
  border-radius: var(--radius);
  background: var(--sidebar);
  font: italic 1rem / 1.45 var(--font-heading);
  white-space: pre-line;
}
