/* It reaches a little beyond the button, as a finger does. */
.shield { position: fixed; z-index: 6; box-sizing: content-box; margin: -0.5rem; padding: 0.5rem; }

/* A warning that the album couldn't be saved comes up in the same place, above everything. */
:global(.shielded ~ * [role="alert"] button) { pointer-events: none; }
