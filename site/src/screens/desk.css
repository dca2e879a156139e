.desk { display: grid; grid-template-columns: minmax(0, 1fr) 17rem; align-items: start; gap: 2.5rem; margin-top: 1.75rem }
.desk > div { display: grid; gap: 2rem }
.desk :global(section) { display: grid; gap: 0.75rem; margin: 0 }
.desk :global(section > *) { margin: 0 }
.desk :global(h2) { padding-top: 0.75rem; border-top: 2px solid var(--rule) }

.stats { grid-template-columns: repeat(2, 1fr); gap: 0.875rem 0; margin: 0 }
.stats > div { padding-top: 0.875rem; border-top: 2px solid var(--rule) }

@media (width < 70rem) {
  .desk { grid-template-columns: minmax(0, 1fr) }
}
