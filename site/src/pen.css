.pen {
  fill: none;
  stroke-linecap: round;
  stroke-linejoin: round;
  cursor: crosshair;
  touch-action: none;
  user-select: none;
  /* With a layer of its own, the pastry isn't painted again at each move. */
  will-change: transform;
}

.pen * { pointer-events: none; }

.drawn { stroke: #fff; stroke-width: 24; }
.drawn.edge { stroke: #3d0410; stroke-width: 36; }
.planned { stroke: #fff; stroke-width: 13; stroke-dasharray: 0 34; }
.planned.edge { stroke: #3d0410; stroke-width: 22; }
.start { stroke: #fff; stroke-width: 7; fill: rgb(61 4 16 / 0.35); }
.nib { fill: #fff; stroke: #3d0410; stroke-width: 6; }
