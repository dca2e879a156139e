@import "stet/look";

/* Oxblood ink on warm paper. Styles for a single screen or part are beside its .stet file. */
@palette { color: #8f2d3a; gray: warm }

:root {
  --font-heading: "Iowan Old Style", "Palatino Linotype", Palatino, Georgia, "Liberation Serif", serif;
  --radius: 0.5rem;
  --background: light-dark(#fdfbf6, #191614);
  --sidebar: light-dark(#f7f2e8, #13110f);
  --rule: light-dark(var(--foreground), var(--muted-foreground));
  /* The color of a wait that needs nothing done. */
  --calm: light-dark(#33677a, #79b1c2);
  /* The color of a shortlisting. */
  --hopeful: light-dark(#6a4699, #bea3e3);
}

/* An address, a name or a title may be one long word, and must never widen what it's in. */
body, [role="option"] { overflow-wrap: anywhere; white-space: normal }

h1 { font-size: 2.125rem; letter-spacing: -0.01em }
h2 { font-family: var(--font-heading); font-size: 1.375rem }
.brand { font-family: var(--font-heading); font-size: 1.25rem }
.stats dd:first-of-type { font-family: var(--font-heading); font-size: 2rem }

/* A piece's title is set in the serif, and a magazine's name is plain, wherever they appear. */
.title, .masthead { color: inherit; text-decoration: none }
.title { font-family: var(--font-heading); font-size: 1.125rem; font-weight: 600 }
a.title:hover, a.masthead:hover { color: var(--primary-text); text-decoration: underline }

/* A list whose rows begin with a `.what`, which is a name over a line of detail. */
.rows { margin-block: 0; padding: 0; list-style: none; outline: none }
.rows > li { display: flex; align-items: center; gap: 0.5rem 1rem; margin: 0; padding-block: 0.75rem }
.rows > li + li { border-top: 1px solid var(--border) }
.what { display: grid; flex: 1; justify-items: start; min-width: 0 }
.what small { color: var(--muted-foreground); font-size: 0.8125rem }

/* A table's names and titles give way far enough that History's buttons fit a window of 1,024. */
tr > .wrap { min-width: 6rem }
tr > .wrap:first-child { min-width: 7.5rem }

.badge.calm { background: color-mix(in srgb, var(--calm) 14%, transparent); color: var(--calm) }
.badge.hopeful { background: color-mix(in srgb, var(--hopeful) 14%, transparent); color: var(--hopeful) }
.chores { display: grid; gap: 0.75rem; padding: 0; list-style: none; outline: none }
.chores:empty, .rows:empty { display: none }

dialog { width: min(36rem, 100% - 1.5rem); max-width: none }
.fields { display: grid; grid-template-columns: repeat(auto-fit, minmax(8.5rem, 1fr)); align-items: start; gap: 1rem }
form .row:has(> label) { gap: 1.5rem }
.columns { --column-width: 19rem }
.fields > * { margin: 0 }
.fields.pairs { grid-template-columns: repeat(auto-fit, minmax(13rem, 1fr)) }
legend { font: 600 1.0625rem var(--font-heading) }
.hint { grid-column: 1 / -1; margin-top: -0.5rem; color: var(--muted-foreground) }
.alert ul { margin: 0.25rem 0 0; padding-inline-start: 1.125rem }

/* In a narrower window, the last change's notice would cover a long form's buttons. */
@media (width < 80rem) {
  :root:has(dialog[open]) .toasts { --toasts-inset: 1rem 1rem auto auto }
}

@media (width < 40rem) {
  h1 { font-size: 1.75rem }
}
