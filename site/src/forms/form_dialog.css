/* A long form scrolls under its footer, so that the buttons and any problem are always in view. The
   footer reaches over the dialog's padding, and a field that gets the focus scrolls clear of it. */
footer {
  position: sticky;
  bottom: -1.5rem;
  flex-wrap: wrap;
  margin: 0 -1.5rem -1.5rem;
  padding: 1rem 1.5rem 1.5rem;
  background: var(--popover);
}

footer > .alert { flex: 0 0 100%; margin: 0 0 0.5rem }
:global(dialog:has(> form)) { scroll-padding-bottom: 9rem }
