.rows > li { display: grid; gap: 0.75rem }
.verdict { display: grid; grid-template-columns: minmax(0, 1fr) 9.5rem; align-items: center; gap: 1rem }
