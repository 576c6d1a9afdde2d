.paper {
  display: block;
  width: min(100%, max(18rem, 100dvh - 24.5rem));
  margin-inline: auto;
  overflow: visible;
  pointer-events: none;
}

.layer { fill: var(--red); }

/* A fold is a scale that goes between 1 and -1. Once they have all finished, each layer is just
   where its transform attribute would put it. */
.paper .layer {
  transform: scale(var(--upright), var(--level)) rotate(45deg) scaleX(var(--diagonal))
    rotate(-45deg);
  transition: --diagonal 0.35s 0.4s, --level 0.35s 0.7s, --upright 0.4s 1s;
}

.paper .over-diagonal { --diagonal: -1; fill: var(--red-shaded); }
.paper .over-level { --level: -1; }
.paper .over-upright { --upright: -1; }

.paper.folded .layer {
  --diagonal: 1;
  --level: 1;
  --upright: 1;
  transition: --upright 0.18s, --level 0.18s 0.14s, --diagonal 0.18s 0.28s, opacity 0s 0.46s;
}

/* Eight edges in one place would look jagged, so only one layer of the wedge shows. */
.folded .layer + .layer { opacity: 0; }

.held { transition: transform 0.7s 0.35s; }

.folded .held {
  transform: scale(1.85) translate(var(--wedge-left, -115px), 150px);
  transition: transform 0.4s 0.15s;
}

.chalk {
  fill: #ffd98a55;
  stroke: #ffe9b8;
  stroke-width: 0.7;
}

.chalk.vacant { stroke-dasharray: 3 2; }

.motif-icon {
  width: var(--icon-size, 2rem);
  height: var(--icon-size, 2rem);
  flex: none;
  border-radius: 50%;
  background: var(--red);
  fill: var(--cream);
}

.decoration { display: block; width: 100%; animation: appear 0.6s 1.1s backwards; }

.offcut { opacity: 0; fill: #8f1410; animation: drop 0.8s ease-in; }

@keyframes drop {
  0%, 60% { opacity: 1; }
  100% { transform: translate(-10px, 150px) rotate(-14deg); }
}
