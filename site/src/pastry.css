/* With a layer of its own, the pastry isn't painted again when something else moves. */
svg { fill: none; stroke-linejoin: round; will-change: opacity; }

.raw { --edge: #b88c4f; --crown: #faecc8; --toasted: #fff6dc; }
.baked { --edge: #8a4412; --crown: #f2bd62; --toasted: #c9762a; transition: opacity 150ms linear; }

.dough { stroke: color-mix(in oklab, var(--edge), var(--crown) var(--paleness)); }
.cast { stroke: #2e0700; stroke-opacity: 0.2; }
.shade { fill: #571c00; fill-opacity: 0.18; }
.crust-shade { stroke: #400e00; stroke-opacity: 0.35; stroke-width: 64; }
.edge { stop-color: var(--edge); }
.crown { stop-color: color-mix(in oklab, var(--edge), var(--crown) 88%); }
.toasted { stop-color: var(--toasted); }

.browning, .shine { stroke-linecap: round; }
.browning { stroke: #b85d17; opacity: 0.75; }
.shine { stroke: #fff3d6; opacity: 0.65; }
.sugar { opacity: 0.8; }
.grain { fill: #fffaf0; }
