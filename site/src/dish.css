.layer { fill: none; will-change: transform; }

.dish { fill: #f7f3ea; stroke: #d5cdbb; stroke-width: 6; }
.dish-band { stroke: #2f5d73; stroke-width: 9; }
.juice { fill: #650718; }
.glint { stroke: #ffd9dc; stroke-opacity: 0.45; stroke-width: 9; stroke-linecap: round; }

.bubble {
  fill: #c21f3d;
  stroke: #ff9aa8;
  stroke-width: 4;
  transform-box: fill-box;
  transform-origin: center;
  animation: bubble 1.3s ease-out infinite backwards;
}

@keyframes bubble {
  from { transform: scale(0); }
  80% { opacity: 0.9; }
  to { transform: scale(1.2); opacity: 0; }
}

@media (prefers-reduced-motion: reduce) {
  .bubble { display: none; }
}
