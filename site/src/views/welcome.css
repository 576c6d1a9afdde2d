/* On a narrow laptop or a tablet, the welcome simply stands above the paper. style.css lists the
   layouts. */
.welcome { display: grid; line-height: 1.25; text-wrap: balance; }
p { margin: 0; }

/* On a wide laptop or a phone, it lies beside the folded wedge, which moves over for it. */
@media (width >= 76rem) or (width < 42rem) {
  .welcome { width: 58%; text-align: right; }
  .welcome + :global(.paper) { --wedge-left: -160px; }
}

/* A wide laptop. The paper sets the table's height. */
@media (width >= 76rem) {
  .welcome {
    position: absolute;
    right: 0;
    bottom: 0;
    gap: 0.4em;
    font-size: clamp(0.88rem, min(4cqi, 2.15dvh), 1.25rem);
  }
}

/* A phone. The welcome takes up its own height, so that it can't run into the heading. */
@media (width < 42rem) {
  .welcome { gap: 0.3em; font-size: 0.875rem; }
  .welcome + :global(.paper) { margin-left: 0; }

  /* The welcome still lies under the wedge's slanting edge at 34ch, which is the table's width at
     390 px in DejaVu Serif. Any narrower and it's too tall for that, so the paper makes way. */
  @container (width < 33ch) {
    :global(.cutting .bench) .welcome + :global(.paper) { max-width: 52%; }
  }
}
