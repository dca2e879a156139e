.pending > :global(.meter) { flex: 1 }

.what > :global(.badge) { margin-top: 0.25rem }

.packet { flex-wrap: wrap }
.packet-name { font: italic 1.125rem / 1.5 var(--font-heading) }

.poems {
  flex-basis: 100%;
  order: 2;
  margin: 0;
  padding-inline-start: 0.875rem;
  border-inline-start: 2px solid var(--border);
  list-style: none;
}

.poems > li { display: flex; align-items: center; gap: 0.75rem; margin: 0; padding-block: 0.125rem }
.poem { display: flex; flex: 1; flex-wrap: wrap; align-items: center; gap: 0 0.75rem }
.poems :global(.title) { font-size: 1rem }
.listing { margin-inline-start: auto; color: var(--primary-text); font-weight: 600 }

@media (width < 40rem) {
  .pending { flex-wrap: wrap }
  .pending > :global(.meter) { flex-basis: 100%; order: 1 }
}
