.steps {
  display: grid;
  grid-template-columns: repeat(auto-fit, minmax(14rem, 1fr));
  gap: 1rem;
  padding: 0;
  list-style: none;
}

li { display: flex; flex-direction: column; gap: 0.75rem; margin: 0 }
h2, p { margin: 0 }
p { flex: 1; font-size: 1rem }

.mark {
  display: grid;
  place-items: center;
  width: 2.5rem;
  height: 2.5rem;
  border-radius: 50%;
  background: var(--selected);
  color: var(--primary-text);
  font: 600 1.25rem var(--font-heading);
}

.done .mark { background: var(--success-soft); color: var(--success) }
