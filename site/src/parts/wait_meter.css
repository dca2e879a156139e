.meter {
  --tone: var(--calm);
  display: grid;
  gap: 0.375rem;
}

.meter.late { --tone: var(--warning-mark) }
.meter.recalled { --tone: var(--input) }

.track {
  position: relative;
  height: 0.375rem;
  border-radius: 1rem;
  background: var(--accent);
}

.fill {
  min-width: 0.375rem;
  height: 100%;
  border-radius: inherit;
  background: var(--tone);
}

.notch {
  position: absolute;
  inset-block: -0.25rem;
  width: 2px;
  translate: -1px;
  border-radius: 1px;
  background: var(--foreground);
}

.legend {
  display: flex;
  flex-wrap: wrap;
  justify-content: space-between;
  gap: 0 0.75rem;
  color: var(--muted-foreground);
  font-size: 0.8125rem;
}

b { color: var(--foreground); font-weight: 600 }
.late .next { color: var(--warning); font-weight: 600 }
.recalled .next { color: var(--primary-text); font-weight: 600 }
