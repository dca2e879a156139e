.hold { display: flex; align-items: center; gap: 0.625rem; font-size: 1rem }
.hold :global(svg) { flex: none; color: var(--muted-foreground) }

.destinations {
  display: grid;
  grid-template-columns: repeat(auto-fill, minmax(14.5rem, 1fr));
  gap: 0.75rem;
  padding: 0;
  list-style: none;
  outline: none;
}

.destinations > li { display: flex; flex-direction: column; gap: 0.75rem; margin: 0; padding: 1rem }
.destinations .what { align-content: start }
.destinations :global(.masthead) { font-size: 1rem; font-weight: 600 }

.doors { max-width: none; padding: 0; columns: 24rem; color: var(--muted-foreground); list-style: none }
.doors li { margin: 0; padding-block: 0.25rem; break-inside: avoid }
.doors :global(.masthead) { color: var(--foreground); font-weight: 600 }
