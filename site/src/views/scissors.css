.scissors { display: grid; gap: 0.5rem; }
.motifs { display: grid; grid-template-columns: repeat(4, 1fr); gap: 0.25rem; }

.motif {
  --icon-size: 3.6rem;
  display: flex;
  flex-direction: column;
  align-items: center;
  gap: 0;
  padding: 0.35rem 0;
  border: 2px solid transparent;
  border-radius: 8px;
  line-height: 1.25;
  white-space: nowrap;
}

.motif b { margin-top: 0.25rem; }
.motif small { color: var(--faded-ink); font-size: 0.78rem; font-style: italic; }
.motif:hover { background: #fffaf0; }
.motif[aria-pressed="true"] { border-color: var(--red); background: #fffaf0; }

@media (forced-colors: active) {
  .motif[aria-pressed="true"] { border-color: Highlight; background: Highlight; color: HighlightText; }
  .motif[aria-pressed="true"] small { color: inherit; }
}

@media (pointer: coarse) {
  .scissors .primary { min-height: max(2.75rem, 44px); }
}

/* A narrow or a short laptop. style.css lists the layouts. The table may be taller than the screen,
   and the scissors then ride up over it, with a backing. They stop just short of the screen's edge,
   so that Cut doesn't touch it. */
@media (width >= 66rem) and ((width < 76rem) or (height < 45rem)) {
  .scissors { --clearance: 2px; position: sticky; bottom: var(--clearance); container-type: scroll-state; }

  @container scroll-state(stuck: bottom) {
    .scissors::before {
      content: "";
      position: absolute;
      z-index: -1;
      inset: 0 -1.25rem calc(-1 * var(--clearance));
      background: var(--cream);
    }
  }
}

/* A tablet or a phone. The windows are below the table, so the scissors stay in reach while they're
   being read. */
@media (width < 66rem) {
  .scissors {
    position: fixed;
    z-index: 4;
    inset: auto 0 0;
    gap: 0.25rem;
    padding: 0.3rem max(0.6rem, 50vw - 16rem) 0.5rem;
    background: var(--cream);
    box-shadow: 0 -0.25rem 1rem #0008;
  }

  .motif { --icon-size: 2.4rem; padding-block: 0.15rem; }
  .motif b { margin: 0; }
  .motif small { display: none; }
}

/* A phone. The scissors fill just the room that style.css leaves them. */
@media (width < 42rem) {
  .scissors { min-height: var(--scissors-height); padding-bottom: 0.4rem; }
  .motif { --icon-size: 2rem; }
}
