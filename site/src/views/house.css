.house {
  position: relative;
  container-type: inline-size;
  display: flex;
  flex-direction: column;
  gap: 0.45rem;
  margin-top: 1.4rem;
  padding: 0.55rem 1rem 0.7rem;
  border-bottom: 5px solid #181b30;
  background: linear-gradient(#191c31, #2a2e49 3rem);
  color: var(--cream);
}

/* The tiled roof. */
.house::before {
  content: "";
  position: absolute;
  inset: auto -0.8rem calc(100% - 0.3rem);
  height: 1.75rem;
  background: url(/roof.svg) center / 100% 100%;
}

.house.shen { grid-area: shen; }
.house.duoduo { grid-area: duoduo; }
.house.gaos { grid-area: gaos; }
.house.xiaoman { grid-area: xiaoman; }

header { display: flex; align-items: center; justify-content: space-between; gap: 0.5rem; }
h2, h3, p { margin: 0; }
h2 { color: var(--household); font-size: 1.15rem; }
h3 { color: var(--gold); font-size: 1.15rem; font-style: italic; }

.mood { display: flex; align-items: center; gap: 0.25rem; font-size: 0.85rem; white-space: nowrap; }
.mood i:first-of-type { margin-left: 0.25rem; }

.mood i {
  width: 0.8rem;
  height: 0.9rem;
  border-block: 2px solid #5b6080;
  border-radius: 45%;
  background: #3d4160;
  transition: all 0.5s 1.1s;
}

.mood i.lit { border-color: var(--gold); background: #f2452f; box-shadow: 0 0 0.5rem #ff6a3d; }

.window {
  --wood: #5b2a1c;
  display: flex;
  flex: 1 0 auto;
  max-height: 52cqi;
  gap: 5px;
  border: 5px solid var(--wood);
  background: var(--wood);
  box-shadow: 0 0 var(--glow, 0) #ffb84d88;
  transition: box-shadow 1s 0.6s, --lamplight 0.5s 0.6s;
}

.duoduo .window, .xiaoman .window { flex-direction: row-reverse; }
.room, .pane { min-width: 0; background-color: var(--lamplight); box-shadow: inset 0 0 1.6rem #7a3b1240; }
.room { flex: 72; }
.room :global(.picture) { height: 100%; animation: appear 0.9s 0.3s backwards; }

/* The lattice runs above and below the bare square where the decoration goes. */
.pane { flex: 28; display: grid; grid-template-rows: 1fr 28cqi 1fr; place-items: center; }
.pane :global(.decoration) { width: 94%; max-height: 96%; }

.pane::before, .pane::after {
  content: "";
  place-self: stretch;
  background:
    repeating-linear-gradient(45deg, var(--wood) 0 2px, transparent 2px 11px),
    repeating-linear-gradient(-45deg, var(--wood) 0 2px, transparent 2px 11px);
}

.pane::before { border-bottom: 3px solid var(--wood); }
.pane::after { grid-row: 3; border-top: 3px solid var(--wood); }

.story, .news { display: grid; align-content: start; gap: 0.35rem; }
.story { min-height: 8.2em; font-size: clamp(0.95rem, 4.05cqi, 1.1rem); line-height: 1.28; }
.news { animation: appear 0.6s 0.9s backwards; }
.about, .episode { color: var(--moonlight); }
.about { font-style: italic; }
.spill { position: relative; padding-left: 1.1em; color: var(--household); }
.spill :global(svg) { position: absolute; top: 0.15em; left: 0; width: 0.85em; height: 0.85em; }

.intention {
  display: flex;
  align-items: center;
  gap: 0.6rem;
  padding: 0.4rem 0.6rem;
  border: 1px dashed var(--gold);
  border-radius: 6px;
}

.intention b { color: var(--gold); }

.lower-windows { display: none; gap: 1rem; padding-bottom: 0; color: var(--cream); line-height: 1.28; }
.lower-windows > h2 { color: var(--gold); font-size: 1.8rem; }
.lower-windows > div { container-type: inline-size; display: grid; gap: 0.4rem; }
.lower-windows h3 { color: var(--household); font-style: normal; }

/* Windows and lit lanterns are pictures, so they keep their own colors. An unlit lantern is hollow. */
@media (forced-colors: active) {
  .window, .mood i { forced-color-adjust: none; }
  .mood i:not(.lit) { border: 1px solid CanvasText; background: Canvas; }
}

/* A phone. style.css lists the layouts. */
@media (width < 42rem) {
  .lower-windows { display: grid; }
  .mood { font-size: 0.875rem; }

  :global(.cutting) .house {
    gap: 0.15rem;
    margin-top: 0.7rem;
    padding: 0.35rem 0.45rem 0.3rem;
    border-bottom-width: 3px;

    &::before { inset-inline: -0.3rem; height: 1rem; }
    & header { display: block; line-height: 1.2; }
    & h2 { font-size: 1rem; }
    & .mood i { width: 0.65rem; height: 0.75rem; }
    & .mood i:first-of-type { margin-left: auto; }
    & .story { min-height: 6lh; font-size: 0.875rem; line-height: 1.22; }
    & .news .problem, & .problem:has(+ .intention) { display: none; }
    & .intention { margin-top: 0.15rem; padding: 0.25rem 0.35rem; }
    & .intention b { display: block; }
    & .intention :global(svg) { display: none; }

    /* With `display: none`, the picture would fade in afresh whenever the page became wide. */
    & .window { position: absolute; inset: 0; overflow: hidden; visibility: hidden; }
  }
}

/* A short phone, which has to begin at the same height in bench.css. At 390 px in Liberation Serif, a
   house's line holds about 20ch, and the introductions fit. With less, they're only in the lower
   windows. */
@media (width < 42rem) and (height < 57rem) {
  @container (width < 20ch) {
    .house .about { display: none; }
  }
}
