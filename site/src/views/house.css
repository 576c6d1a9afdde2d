.house {
  position: relative;
  display: flex;
  flex-direction: column;
  gap: 0.45rem;
  margin-top: 1.4rem;
  padding: 0.55rem 1rem 0.7rem;
  border-bottom: 5px solid #181b30;
  background: linear-gradient(#191c31, #2a2e49 3rem);
  color: var(--cream);
}

/* The tiled roof. */
.house::before {
  content: "";
  position: absolute;
  inset: auto -0.8rem calc(100% - 0.3rem);
  height: 1.75rem;
  background: url(/roof.svg) center / 100% 100%;
}

.house.shen { grid-area: shen; }
.house.duoduo { grid-area: duoduo; }
.house.gaos { grid-area: gaos; }
.house.xiaoman { grid-area: xiaoman; }

header { display: flex; align-items: center; justify-content: space-between; gap: 0.5rem; }
h2, h3, p { margin: 0; }
h2 { color: var(--household); font-size: 1.15rem; }
h3 { color: var(--gold); font-size: 1.15rem; font-style: italic; }

.mood { display: flex; align-items: center; gap: 0.25rem; font-size: 0.85rem; white-space: nowrap; }
.mood i:first-of-type { margin-left: 0.25rem; }

.mood i {
  width: 0.8rem;
  height: 0.9rem;
  border-block: 2px solid #5b6080;
  border-radius: 45%;
  background: #3d4160;
  transition: all 0.5s 1.1s;
}

.mood i.lit { border-color: var(--gold); background: #f2452f; box-shadow: 0 0 0.5rem #ff6a3d; }

.story, .news { display: grid; align-content: start; gap: 0.35rem; }
.story { min-height: 6.7rem; font-size: 0.98rem; line-height: 1.28; }
.news { animation: appear 0.6s 0.9s backwards; }
.about, .episode { color: var(--moonlight); }
.about { font-style: italic; }
.spill { color: var(--household); }
.spill :global(svg) { display: inline; width: 0.85em; height: 0.85em; margin-right: 0.25em; }

.intention {
  display: flex;
  align-items: center;
  gap: 0.6rem;
  padding: 0.4rem 0.6rem;
  border: 1px dashed var(--gold);
  border-radius: 6px;
}

.intention b { color: var(--gold); }
