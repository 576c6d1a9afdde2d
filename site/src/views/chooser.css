.chooser :global(#opening) {
  gap: 0.2rem;
  min-height: 1.6rem;
  padding: 0 0.35rem 0 0.6rem;
  border: 1px solid #b3261e55;
  background: #fffaf0;
  color: var(--red-shaded);
  font-size: 0.95rem;
  font-weight: bold;
}

.chooser :global([role="menu"]) { border: 1px solid #b3261e55; background: #fffaf0; color: var(--ink); }
.chooser :global([role="menuitemradio"]:focus) { background: #f6e3bc; }

/* A tick beside a result would look like a win, so the current opening is marked by its name. */
.chooser :global([role="menuitemradio"])::after { display: none; }
.chooser :global([aria-checked="true"]) b { color: var(--red-shaded); text-decoration: underline; }

.name { font-size: 1rem; }
small { color: var(--faded-ink); font-size: 0.875rem; font-style: italic; }
.result { margin-inline-start: auto; padding-inline-start: 0.75rem; color: var(--faded-ink); font-size: 0.875rem; }
.result strong { display: flex; align-items: center; gap: 0.25rem; color: var(--red-shaded); }
.result strong :global(svg) { color: inherit; }

@media (width < 42rem) {
  .chooser :global(#opening) { padding-inline: 0.45rem 0.25rem; font-size: 0.875rem; }
}
