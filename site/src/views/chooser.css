.chooser :global(#opening) {
  gap: 0.2rem;
  min-height: 1.6rem;
  padding: 0 0.35rem 0 0.6rem;
  border: 1px solid #b3261e55;
  background: #fffaf0;
  color: var(--red-shaded);
  font-size: 0.95rem;
  font-weight: bold;
}

.chooser :global([role="menu"]) { border: 1px solid #b3261e55; background: #fffaf0; color: var(--ink); }
.chooser :global([role="menuitemradio"]:focus) { background: #f6e3bc; }
.name { font-size: 1rem; }
small { color: var(--faded-ink); font-size: 0.875rem; font-style: italic; }
