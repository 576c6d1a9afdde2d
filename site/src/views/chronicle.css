ol { margin: 0; padding: 0; }

.prologue, .day {
  display: grid;
  grid-template-columns: 12rem repeat(4, 1fr);
  gap: 0.7rem 1.5rem;
  padding-block: 1rem;
  border-top: 1px solid #ffffff1f;
  line-height: 1.3;
}

header {
  --icon-size: 3.4rem;
  display: grid;
  grid-template-columns: auto 1fr;
  gap: 0 0.7rem;
  align-content: start;
  justify-items: start;
}

header :global(svg) { grid-row: span 2; }
header button { color: var(--gold); font-size: 0.9rem; text-decoration: underline; }
h3, h4, .prologue p { margin: 0; }
.prologue p { color: var(--cream); }
h3 { color: var(--cream); font-size: 1.15rem; }
h3 small { display: block; }
h4 { color: var(--household); font-size: 1rem; }
small { color: var(--moonlight); font-size: 0.85rem; font-style: italic; font-weight: normal; }

@media (width < 66rem) {
  .prologue, .day { grid-template-columns: 1fr 1fr; }
  header { grid-column: 1 / -1; }
}

@media (width < 42rem) {
  .prologue, .day { grid-template-columns: 1fr; }
  small { font-size: 0.875rem; }
}
