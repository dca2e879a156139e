.hold { display: flex; align-items: center; gap: 0.625rem; font-size: 1rem }
.hold :global(svg) { flex: none; color: var(--muted-foreground) }
#free :global(.masthead) { margin-inline-end: 0.25rem; font-size: 1rem; font-weight: 600 }
.tight > li { padding-block: 0.4375rem }
