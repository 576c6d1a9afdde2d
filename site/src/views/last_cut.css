/* last_cut.stet says how this time and the shield's bear on each other. */
.just-cut { animation: wait-for-paper 1.4s; }

/* The buttons can't be pressed until they can be seen. */
@keyframes wait-for-paper {
  0%, 60% { opacity: 0; pointer-events: none; }
}

/* It reaches a little beyond the button, as a finger does. */
.shield { position: fixed; z-index: 6; box-sizing: content-box; margin: -0.5rem; padding: 0.5rem; }

/* A warning that the album couldn't be saved comes up in the same place, above everything. It's
   outside the page's <main>, which app.stet marks for this rule. */
:global(.shielded ~ * [role="alert"] button) { pointer-events: none; }
