.bench {
  grid-area: bench;
  display: flex;
  flex-direction: column;
  gap: 0.6rem;
  padding: 1rem 1.25rem 0.6rem;
  border-radius: 4px;
  outline: 1px solid #b3261e55;
  outline-offset: -7px;
  background: radial-gradient(circle at 50% 42%, #fff8e6, #eedcb6);
  box-shadow: 0 0 5rem #ffb84d26;
  color: var(--ink);
  text-align: center;
}

header { display: flex; flex-wrap: wrap; align-items: center; justify-content: center; gap: 0.2rem 0.6rem; }
h1 { width: 100%; margin: 0; color: var(--red-shaded); font-size: 1.85rem; line-height: 1.15; }
p { margin: 0; }
.date { color: var(--faded-ink); font-style: italic; }

.cuts {
  --icon-size: 1.7rem;
  display: flex;
  justify-content: center;
  gap: 0.4rem;
  width: 100%;
  margin: 0.1rem 0 0;
  padding: 0;
}

.cuts li {
  display: grid;
  place-content: center;
  width: var(--icon-size);
  height: var(--icon-size);
  margin: 0;
  border: 1px dashed #b3261e88;
  border-radius: 50%;
  color: var(--faded-ink);
  font-size: 0.8rem;
}

.table { position: relative; margin-block: auto; container-type: inline-size; }

/* A tablet or a phone. style.css lists the layouts. */
@media (width < 66rem) {
  .table { width: min(100%, 26rem); margin-inline: auto; }
}

/* A phone. Until the last cut, the paper takes whatever height is left. */
@media (width < 42rem) {
  .cuts li { font-size: 0.875rem; }

  :global(.cutting) .bench {
    gap: 0.2rem;
    padding: 0.6rem 0.8rem 0.45rem;
    outline-offset: -5px;

    & header { container-type: inline-size; }
    & h1 { width: auto; font-size: 1.2rem; }
    & .date { font-size: 0.875rem; }
    & .cuts { --icon-size: 1.25rem; gap: 0.15rem; width: auto; margin: 0; }
    & .table { flex: 1; display: grid; place-items: end; min-height: 7.5rem; margin-block: 0; }
    & :global(.paper) { position: absolute; inset: 0; width: auto; max-width: 100%; height: 100%; }
  }
}

/* A short phone, which has to begin at the same height in house.css. The title and the longest
   opening's name need 41.5ch to share a row. With less, the title is left to screen readers, and the
   cuts take its place. */
@media (width < 42rem) and (height < 57rem) {
  @container (width < 41.5ch) {
    :global(.cutting) .bench {
      & h1 { position: absolute; top: 0; width: 1px; height: 1px; overflow: hidden; clip-path: inset(50%); }
      & .date { order: 1; width: 100%; }
    }
  }
}
