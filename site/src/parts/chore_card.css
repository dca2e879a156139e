.chore {
  display: flex;
  align-items: start;
  gap: 0.5rem 0.875rem;
  margin: 0;
  padding: 1rem 1.125rem;
  border: 1px solid var(--border);
  border-radius: var(--radius);
  background: var(--card);
}

.good-news { --tone: var(--success); --wash: var(--success-soft) }
.trouble { --tone: var(--destructive); --wash: var(--destructive-soft) }
.overdue { --tone: var(--warning); --wash: var(--warning-soft) }

.chore > :global(svg) {
  box-sizing: content-box;
  flex: none;
  width: 1.25rem;
  height: 1.25rem;
  padding: 0.5rem;
  border-radius: 50%;
  background: var(--wash);
  color: var(--tone);
}

.chore > div { flex: 1; min-width: 0 }
.chore > button { align-self: center }
h3 { margin: 0; font: 1.125rem / 1.35 var(--font-heading) }
p { margin: 0.125rem 0 0; color: var(--muted-foreground) }

.recalls { margin-top: 0.625rem }
.recalls > li { padding-block: 0.5rem; border-top: 1px solid var(--border) }
.recalls > li:last-child { padding-bottom: 0 }
.recalls :global(.masthead) { font-weight: 600 }

@media (width < 40rem) {
  .overdue { flex-wrap: wrap }
  .overdue > div { flex-basis: 70% }
  .overdue > button { margin-inline-start: 3.125rem }
}
