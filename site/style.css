@import "stet/look";

@palette { color: #c21f1a; gray: warm }

/* These are registered so that the paper's folds can be animated. */
@property --diagonal { syntax: "<number>"; inherits: false; initial-value: 1; }
@property --level { syntax: "<number>"; inherits: false; initial-value: 1; }
@property --upright { syntax: "<number>"; inherits: false; initial-value: 1; }

:root {
  --red: #cb221b;
  --red-shaded: #bf1d18;
  --cream: #fdf1d6;
  --gold: #f5c66b;
  --ink: #36201a;
  --faded-ink: #6f5344;
  --night: #11162b;
  --moonlight: #b4bbd6;
  --font-sans: "Iowan Old Style", "Palatino Linotype", Palatino, Georgia, "Liberation Serif", serif;
  --font-heading: var(--font-sans);
  --font-size: 1rem;
  --radius: 6px;
  background: var(--night);
}

body {
  min-height: 100dvh;
  background: linear-gradient(var(--night), #232546);
}

@media (prefers-reduced-motion: reduce) {
  *, ::before, ::after { animation: none !important; transition: none !important; }
}
