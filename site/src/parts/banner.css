.banner {
  display: flex;
  flex-wrap: wrap;
  align-items: center;
  justify-content: space-between;
  gap: 0.5rem 1rem;
  margin-bottom: 1.5rem;
  padding: 0.5rem 0.5rem 0.5rem 1rem;
  border: 1px dashed var(--input);
  border-radius: var(--radius);
  background: var(--sidebar);
}

.trouble { border: 1px solid var(--destructive); background: var(--destructive-soft) }
