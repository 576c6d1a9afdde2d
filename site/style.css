@import "stet/look";

@palette { color: #c21f1a; gray: warm }

/* These are registered so that the paper's folds can be animated. */
@property --diagonal { syntax: "<number>"; inherits: false; initial-value: 1; }
@property --level { syntax: "<number>"; inherits: false; initial-value: 1; }
@property --upright { syntax: "<number>"; inherits: false; initial-value: 1; }

:root {
  --red: #cb221b;
  --red-shaded: #bf1d18;
  --cream: #fdf1d6;
  --gold: #f5c66b;
  --ink: #36201a;
  --faded-ink: #6f5344;
  --night: #11162b;
  --moonlight: #b4bbd6;
  --font-sans: "Iowan Old Style", "Palatino Linotype", Palatino, Georgia, "Liberation Serif", serif;
  --font-heading: var(--font-sans);
  --font-size: 1rem;
  --radius: 6px;
  background: var(--night);
}

body {
  min-height: 100dvh;
  background: linear-gradient(var(--night), #232546);
}

/* A household's color marks its name, and any line of a neighbor's story that it had a hand in. */
.shen { --household: #8fdcc4; }
.duoduo { --household: #ffadc0; }
.gaos { --household: #ffc27d; }
.xiaoman { --household: #d3e57f; }

/* A window's light warms with the household's mood. */
@property --lamplight { syntax: "<color>"; inherits: true; initial-value: #e6dcc8; }

.lamp-wretched { --lamplight: #b9c3d9; }
.lamp-troubled { --lamplight: #e6dcc8; }
.lamp-hopeful { --lamplight: #f9e7bd; --glow: 0.5rem; }
.lamp-nearly { --lamplight: #ffe3a1; --glow: 1rem; }
.lamp-happy { --lamplight: #ffd672; --glow: 2.4rem; }

main { max-width: 104rem; margin-inline: auto; padding-inline: 1.6rem; background: none; }

.courtyard {
  display: grid;
  grid-template: "shen bench duoduo" 1fr "gaos bench xiaoman" 1fr / 1fr 1.1fr 1fr;
  gap: 0.7rem 1.8rem;
  min-height: min(100dvh, 60rem);
  padding-block: 0.9rem;
}

.courtyard > * { min-width: 0; }

.chapter { max-width: 80rem; margin-inline: auto; padding-block: 2.5rem; color: var(--moonlight); }
.chapter > h2 { margin: 0; color: var(--gold); font-size: 1.8rem; text-align: center; }
.chapter > p { margin: 0.2rem 0 1.25rem; font-style: italic; text-align: center; }

.key-guide { padding-bottom: 2rem; }
.key-guide dl { display: flex; flex-wrap: wrap; justify-content: center; gap: 0.5rem 1.5rem; }
.key-guide dl > div { gap: 0.5rem; border: 0; }
.key-guide dt, .key-guide kbd { color: var(--moonlight); }

/* The layouts

   A media query can't use a variable, so every style sheet spells out these sizes, and takes the
   layouts in this order. In a query, 1rem is 16 px unless the player has enlarged the text.

   Wide laptop, from 76rem wide. The table stands between the four windows, and the welcome lies
   beside the folded paper.

   Narrow laptop, under 76rem. The table is under about 24rem wide, which is too little for that.
   The welcome moves above the paper, and the scissors stick to the screen if the table outgrows it.

   Short laptop, either of those under 45rem tall, which is about what the courtyard needs at full
   size. The text shrinks, and the scissors stick here too.

   Tablet, under 66rem. Three columns would be under about 20rem each. The windows go below the
   table, two by two, and the scissors are fixed to the bottom of the screen.

   Phone, under 42rem. Two windows would be under about 20rem each. Until the last cut, the houses
   have just their words, and share one screen with the table. After it, all is in one column.

   Short phone, a phone under 57rem tall. A taller one has room for all of its one screen, even in
   DejaVu Serif at 390 px with a hint. Here the title (bench.css) and the households' introductions
   (house.css) give way if a line holds too few letters. That's measured in `ch`, so that it suits
   whatever font the phone has. */

/* A laptop. The courtyard narrows with the screen's height, so that all four windows stay in view. */
@media (width >= 66rem) {
  .courtyard { max-width: max(70rem, 170dvh); margin-inline: auto; }
}

/* A short laptop. */
@media (width >= 66rem) and (height < 45rem) {
  :root { font-size: 92%; }
}

/* A tablet or a phone. The fixed scissors are this tall on a phone, and within half a rem of it on a
   tablet. What's scrolled into view has to clear the tallest. The page's end can do with less, since
   the last chapter has padding of its own. */
@media (width < 66rem) {
  :root { --scissors-height: 7.5rem; scroll-padding-bottom: calc(var(--scissors-height) + 0.5rem); }
  main { padding-bottom: calc(var(--scissors-height) - 0.5rem); }
  .courtyard { grid-template: "bench bench" "shen duoduo" "gaos xiaoman" / 1fr 1fr; }
}

/* A phone. */
@media (width < 42rem) {
  main { padding-inline: 0.85rem; }
  .courtyard { grid-template: "bench" "shen" "duoduo" "gaos" "xiaoman" / 1fr; }

  /* Until the last cut, all four houses share the screen above the scissors with the table, which
     takes whatever height their words leave. */
  .courtyard.cutting {
    grid-template: "bench bench" 1fr "shen duoduo" auto "gaos xiaoman" auto / 1fr 1fr;
    gap: 0.3rem 0.6rem;
    min-height: min(100svh - var(--scissors-height), 50rem);
    margin-inline: -0.35rem;
    padding-block: 0.4rem 0.3rem;
  }
}

@keyframes appear {
  from { opacity: 0; }
}

@media (prefers-reduced-motion: reduce) {
  *, ::before, ::after { animation: none !important; transition: none !important; }
}
