.bench {
  grid-area: bench;
  display: flex;
  flex-direction: column;
  gap: 0.6rem;
  padding: 1rem 1.25rem 0.6rem;
  border-radius: 4px;
  outline: 1px solid #b3261e55;
  outline-offset: -7px;
  background: radial-gradient(circle at 50% 42%, #fff8e6, #eedcb6);
  box-shadow: 0 0 5rem #ffb84d26;
  color: var(--ink);
  text-align: center;
}

.scissors { display: grid; gap: 0.5rem; }
.motifs { display: grid; grid-template-columns: repeat(4, 1fr); gap: 0.25rem; }

.motif {
  --icon-size: 3.6rem;
  display: flex;
  flex-direction: column;
  align-items: center;
  gap: 0;
  padding: 0.35rem 0;
  border: 2px solid transparent;
  border-radius: 8px;
  line-height: 1.25;
  white-space: nowrap;
}

.motif b { margin-top: 0.25rem; }
.motif small { color: var(--faded-ink); font-size: 0.78rem; font-style: italic; }
.motif:hover { background: #fffaf0; }
.motif[aria-pressed="true"] { border-color: var(--red); background: #fffaf0; }

@media (forced-colors: active) {
  .motif[aria-pressed="true"] { border-color: Highlight; background: Highlight; color: HighlightText; }
  .motif[aria-pressed="true"] small { color: inherit; }
}

header { display: flex; flex-wrap: wrap; align-items: center; justify-content: center; gap: 0.2rem 0.6rem; }
h1 { width: 100%; margin: 0; color: var(--red-shaded); font-size: 1.85rem; line-height: 1.15; }
p { margin: 0; }
.date { color: var(--faded-ink); font-style: italic; }

.cuts {
  --icon-size: 1.7rem;
  display: flex;
  justify-content: center;
  gap: 0.4rem;
  width: 100%;
  margin: 0.1rem 0 0;
  padding: 0;
}

.cuts li {
  display: grid;
  place-content: center;
  width: var(--icon-size);
  height: var(--icon-size);
  margin: 0;
  border: 1px dashed #b3261e88;
  border-radius: 50%;
  color: var(--faded-ink);
  font-size: 0.8rem;
}

.table { position: relative; margin-block: auto; container-type: inline-size; }

/* The welcome sits in the space beside the folded wedge, which moves over for it. */
.table:has(.welcome) { --wedge-left: -160px; }

.welcome {
  position: absolute;
  right: 0;
  bottom: 0;
  display: grid;
  gap: 0.4em;
  width: 58%;
  font-size: clamp(0.88rem, min(4cqi, 2.15dvh), 1.25rem);
  line-height: 1.25;
  text-align: right;
  text-wrap: balance;
}

@media (pointer: coarse) {
  .scissors .primary { min-height: max(2.75rem, 44px); }
}

/* On a small laptop or a tablet, the table may be taller than the screen. The scissors then ride
   up over it. */
@media (width >= 66rem) and ((width < 76rem) or (height < 45rem)) {
  .scissors { position: sticky; bottom: 2px; container-type: scroll-state; }

  @container scroll-state(stuck: bottom) {
    .scissors::before {
      content: "";
      position: absolute;
      z-index: -1;
      inset: 0 -1.25rem -2px;
      background: var(--cream);
    }
  }
}

/* When the windows are below the table, the scissors stay in reach while they're being read. */
@media (width < 66rem) {
  .scissors {
    position: fixed;
    z-index: 4;
    inset: auto 0 0;
    gap: 0.25rem;
    padding: 0.3rem max(0.6rem, 50vw - 16rem) 0.5rem;
    background: var(--cream);
    box-shadow: 0 -0.25rem 1rem #0008;
  }

  .motif { --icon-size: 2.4rem; padding-block: 0.15rem; }
  .motif b { margin: 0; }
  .motif small { display: none; }
  .table { width: min(100%, 26rem); margin-inline: auto; }
}

@media (width < 76rem) {
  .table:has(.welcome) { --wedge-left: -115px; }
  .welcome { position: static; width: auto; gap: 0; font-size: 1rem; text-align: center; }
}

/* On a phone, style.css leaves just this much room for the scissors, and the paper shrinks to fit. */
@media (width < 42rem) {
  .scissors { min-height: var(--scissors-height); padding-bottom: 0.4rem; }
  .motif { --icon-size: 2rem; }
  .cuts li { font-size: 0.875rem; }

  :global(.cutting) .bench {
    gap: 0.2rem;
    padding: 0.6rem 0.8rem 0.45rem;
    outline-offset: -5px;

    & header { container-type: inline-size; }
    & h1 { width: auto; font-size: 1.2rem; }
    & .date { font-size: 0.875rem; }
    & .cuts { --icon-size: 1.25rem; gap: 0.15rem; width: auto; margin: 0; }
    & .table { flex: 1; display: grid; place-items: end; min-height: 7.5rem; margin-block: 0; }
    & :global(.paper) { position: absolute; inset: 0; width: auto; max-width: 100%; height: 100%; }
    & .table:has(.welcome) { --wedge-left: -160px; }
    & .welcome + :global(.paper) { margin-left: 0; }
    & .welcome { width: 58%; gap: 0.3em; font-size: 0.875rem; text-align: right; }
  }
}

/* Where the title can't share a row with the opening's name, it's left to screen readers, and the
   cuts take its place. A width in `ch` tells that in whatever font the phone has. */
@media (width < 42rem) and (height < 57rem) {
  @container (width < 41.5ch) {
    :global(.cutting) .bench {
      & h1 { position: absolute; top: 0; width: 1px; height: 1px; overflow: hidden; clip-path: inset(50%); }
      & .date { order: 1; width: 100%; }
    }
  }
}

/* Narrower still, the welcome is too tall to lie under the wedge's slanting edge. */
@media (width < 42rem) {
  @container (width < 33ch) {
    :global(.cutting) .bench .welcome + :global(.paper) { max-width: 52%; }
  }
}
