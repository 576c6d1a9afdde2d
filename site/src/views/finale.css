.finale { display: grid; gap: 0.4rem; padding-bottom: 0.4rem; }
h2 { margin: 0; outline: none; color: var(--red-shaded); font-size: 1.6rem; }
p { margin: 0; line-height: 1.25; text-wrap: balance; }

.offer {
  display: flex;
  align-items: center;
  justify-self: center;
  gap: 0.3rem;
  color: var(--red-shaded);
  font-weight: bold;
  text-decoration: underline;
}

.row button:not(.primary) { border: 1px solid #b3261e55; background: #fffaf0; }
.row { justify-content: center; margin-top: 0.3rem; }

.fireworks { position: fixed; z-index: 5; inset: 0; overflow: hidden; pointer-events: none; }

.fireworks svg {
  position: absolute;
  width: max(8rem, 14vw);
  opacity: 0;
  fill: var(--gold);
  animation: burst 1.5s ease-out;
}

.fireworks svg:nth-child(odd) { fill: #ff5a3c; }

@keyframes burst {
  0% { opacity: 1; transform: scale(0); }
  55% { opacity: 1; }
  100% { transform: translateY(1rem) scale(1.1); }
}
