@import "stet/look";

@palette { color: #c21f1a; gray: warm }

/* These are registered so that the paper's folds can be animated. */
@property --diagonal { syntax: "<number>"; inherits: false; initial-value: 1; }
@property --level { syntax: "<number>"; inherits: false; initial-value: 1; }
@property --upright { syntax: "<number>"; inherits: false; initial-value: 1; }

:root {
  --red: #cb221b;
  --red-shaded: #bf1d18;
  --cream: #fdf1d6;
  --gold: #f5c66b;
  --ink: #36201a;
  --faded-ink: #6f5344;
  --night: #11162b;
  --moonlight: #b4bbd6;
  --font-sans: "Iowan Old Style", "Palatino Linotype", Palatino, Georgia, "Liberation Serif", serif;
  --font-heading: var(--font-sans);
  --font-size: 1rem;
  --radius: 6px;
  background: var(--night);
}

body {
  min-height: 100dvh;
  background: linear-gradient(var(--night), #232546);
}

/* A household's color marks its name, and any line of a neighbor's story that it had a hand in. */
.shen { --household: #8fdcc4; }
.duoduo { --household: #ffadc0; }
.gaos { --household: #ffc27d; }
.xiaoman { --household: #d3e57f; }

/* A window's light warms with the household's mood. */
@property --lamplight { syntax: "<color>"; inherits: true; initial-value: #e6dcc8; }

.lamp-wretched { --lamplight: #b9c3d9; }
.lamp-troubled { --lamplight: #e6dcc8; }
.lamp-hopeful { --lamplight: #f9e7bd; --glow: 0.5rem; }
.lamp-nearly { --lamplight: #ffe3a1; --glow: 1rem; }
.lamp-happy { --lamplight: #ffd672; --glow: 2.4rem; }

main { max-width: 104rem; margin-inline: auto; padding-inline: 1.6rem; background: none; }

.courtyard {
  display: grid;
  grid-template: "shen bench duoduo" 1fr "gaos bench xiaoman" 1fr / 1fr 1.1fr 1fr;
  gap: 0.7rem 1.8rem;
  min-height: min(100dvh, 60rem);
  padding-block: 0.9rem;
}

.courtyard > * { min-width: 0; }

.chapter { max-width: 80rem; margin-inline: auto; padding-block: 2.5rem; color: var(--moonlight); }
.chapter > h2 { margin: 0; color: var(--gold); font-size: 1.8rem; text-align: center; }
.chapter > p { margin: 0.2rem 0 1.25rem; font-style: italic; text-align: center; }

.key-guide { padding-bottom: 2rem; }
.key-guide dl { display: flex; flex-wrap: wrap; justify-content: center; gap: 0.5rem 1.5rem; }
.key-guide dl > div { gap: 0.5rem; border: 0; }
.key-guide dt, .key-guide kbd { color: var(--moonlight); }

/* On a small laptop, the courtyard shrinks so that all four windows stay in view. */
@media (width >= 66rem) {
  .courtyard { max-width: max(70rem, 170dvh); margin-inline: auto; }
}

@media (width >= 66rem) and (height < 45rem) {
  :root { font-size: 92%; }
}

@media (width < 66rem) {
  :root { scroll-padding-bottom: 8rem; }
  main { padding-bottom: 7rem; }
  .courtyard { grid-template: "bench bench" "shen duoduo" "gaos xiaoman" / 1fr 1fr; }
}

@media (width < 42rem) {
  :root { --scissors-height: 7.5rem; }
  main { padding-inline: 0.85rem; }
  .courtyard { grid-template: "bench" "shen" "duoduo" "gaos" "xiaoman" / 1fr; }

  /* Until the last cut, all four houses share the screen above the scissors with the table, which
     takes whatever height their words leave. */
  .courtyard.cutting {
    grid-template: "bench bench" 1fr "shen duoduo" auto "gaos xiaoman" auto / 1fr 1fr;
    gap: 0.3rem 0.6rem;
    min-height: min(100svh - var(--scissors-height), 50rem);
    margin-inline: -0.35rem;
    padding-block: 0.4rem 0.3rem;
  }
}

@keyframes appear {
  from { opacity: 0; }
}

@media (prefers-reduced-motion: reduce) {
  *, ::before, ::after { animation: none !important; transition: none !important; }
}
