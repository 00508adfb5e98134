.layer {
  --done: calc(var(--doneness, 0) * 100%);
  --edge: color-mix(in oklab, #c39c62, #8a4412 var(--done));
  --crown: color-mix(in oklab, #faecc8, #efb65a var(--done));
  --toasted: color-mix(in oklab, #fff6dc, #c9762a var(--done));
  fill: none;
  stroke-linejoin: round;
}

.dish { fill: #f7f3ea; stroke: #d5cdbb; stroke-width: 6; }
.dish-band { stroke: #2f5d73; stroke-width: 9; }
.juice { fill: #650718; }
.glint { stroke: #ffd9dc; stroke-opacity: 0.45; stroke-width: 9; stroke-linecap: round; }
.stewed { fill: #4a0210; opacity: calc(var(--doneness, 0) * 0.3); }

.dough { stroke: color-mix(in oklab, var(--edge), var(--crown) var(--paleness)); }
.cast { stroke: #2e0700; stroke-opacity: 0.2; }
.shade { fill: #571c00; fill-opacity: 0.18; }
.crust-shade { stroke: #571c00; stroke-opacity: 0.35; stroke-width: 64; }
.edge { stop-color: var(--edge); }
.crown { stop-color: color-mix(in oklab, var(--edge), var(--crown) 88%); }
.toasted { stop-color: var(--toasted); }

.browning, .shine { stroke-linecap: round; }
.browning { stroke: #b85d17; opacity: calc(var(--doneness) * var(--doneness) * 0.8); }
.shine { stroke: #fff3d6; opacity: calc(var(--doneness) * 0.65); }
.sugar { opacity: calc(var(--doneness) * 0.8); }
.grain { fill: #fffaf0; }

/* With a layer of its own, the pastry isn't painted again as the filling bubbles. */
.layer + .layer { will-change: transform; }

.bubble {
  fill: #c21f3d;
  stroke: #ff9aa8;
  stroke-width: 4;
  transform-box: fill-box;
  transform-origin: center;
  animation: bubble 1.3s ease-out infinite backwards;
}

@keyframes bubble {
  from { transform: scale(0); }
  80% { opacity: 0.9; }
  to { transform: scale(1.2); opacity: 0; }
}

@media (prefers-reduced-motion: reduce) {
  .bubble { display: none; }
}
