.rows > .leg { display: grid; grid-template-columns: 22rem 1fr 5.75rem }
.leg :global(.masthead) { margin-inline-end: 0.25rem; font-weight: 600 }
.note { font-style: italic; white-space: pre-line }

[data-stage] { --tone: var(--input) }
[data-stage="waiting"] { --tone: var(--calm) }
[data-stage="shortlisted"] { --tone: var(--hopeful) }
[data-stage="accepted"] { --tone: var(--success-mark) }
[data-stage="rejected"] { --tone: var(--chart-1) }

.lane { position: relative; align-self: stretch; min-height: 1.25rem }

.bar, .rights {
  position: absolute;
  top: calc(50% - 0.3125rem);
  height: 0.625rem;
  border-radius: 0.1875rem;
}

.bar { min-width: 0.25rem; background: var(--tone) }
.rights { background: repeating-linear-gradient(120deg, var(--tone) 0 1.5px, transparent 1.5px 5px) }
.today { position: absolute; inset-block: -0.75rem; border-left: 1px dashed var(--input) }

.axis {
  display: flex;
  justify-content: space-between;
  margin: 0.25rem 6.75rem 0 23rem;
  color: var(--muted-foreground);
  font-size: 0.75rem;
}

@media (width < 60rem) {
  .rows > .leg { grid-template-columns: 1fr auto }
  .lane { grid-area: 2 / 1 / 3 / 3 }
  .today { inset-block: 0 }
  .axis { margin-inline: 0 }
}
