.album { padding: 0.75rem 1.25rem 1.5rem; border-radius: 4px; background: var(--cream); color: var(--ink); }

ul {
  display: grid;
  grid-template-columns: repeat(auto-fill, minmax(min(100%, 19rem), 1fr));
  gap: 1.25rem 1.5rem;
  margin: 1rem 0 0;
  padding: 0;
  list-style: none;
}

li, h3, p { margin: 0; line-height: 1.3; }
header { display: flex; align-items: center; justify-content: space-between; }
header span { --icon-size: 1.3rem; display: flex; gap: 1px; }
h3 { color: var(--red-shaded); font-size: 1.1rem; font-style: italic; }
.plate { margin-bottom: 0.4rem; border: 5px solid #5b2a1c; background: var(--lamplight); }
.unfound, .found-in { color: var(--faded-ink); font-style: italic; }
.found-in { font-size: 0.875rem; }

.shuttered {
  aspect-ratio: 300 / 164;
  background:
    linear-gradient(90deg, transparent 49%, #5b2a1c 0 51%, transparent 0),
    repeating-linear-gradient(45deg, #5b2a1c55 0 2px, transparent 2px 22px),
    repeating-linear-gradient(-45deg, #5b2a1c55 0 2px, transparent 2px 22px) #dcc9a4;
}

@media (forced-colors: active) {
  .plate { forced-color-adjust: none; }
}

/* The tabs wrap if they must, since one that's scrolled out of sight would be missed. */
@media (width < 42rem) {
  .album { padding-inline: 0.6rem; }
  .album :global([role="tablist"]) { flex-wrap: wrap; justify-content: space-between; gap: 0 0.5rem; }
  .album :global([role="tab"]) { font-size: 0.875rem; }
}
