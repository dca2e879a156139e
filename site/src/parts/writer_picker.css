.writers {
  display: flex;
  flex-wrap: wrap;
  gap: 0.5rem;
}

button {
  flex: none;
  max-width: 100%;
  padding-inline: 0.25rem 0.875rem;
  border-radius: 2rem;
}

.name { min-width: 0; overflow-x: clip; text-overflow: ellipsis }

button.everyone { padding-inline: 0.875rem }

button[aria-pressed="true"] {
  border-color: var(--primary-text);
  background: var(--selected);
  color: var(--primary-text);
}

button :global(.avatar) {
  flex: none;
  width: 1.625rem;
  height: 1.625rem;
  font-size: 0.6875rem;
}

@media (width < 40rem) {
  .writers {
    flex-wrap: nowrap;
    overflow-x: auto;
  }
}
