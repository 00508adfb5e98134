.segmented { display: grid; grid-template-columns: repeat(3, 1fr); }
.hint { min-height: 2lh; margin: 0; font-size: 0.85rem; color: var(--muted-foreground); }

/* This keeps its height, so that the rest of the card stays put when the tool changes. */
.options { display: flex; align-items: center; gap: 1rem; height: 3.2rem; }
.options > :global(label), .flip-count { flex: 1; margin: 0; }

svg, [role="button"] { outline: none; }
[role="button"], .line { cursor: pointer; }

.crossing text { fill: #3d0410; font-weight: 600; text-anchor: middle; dominant-baseline: central; user-select: none; }
.reach { fill: transparent; stroke-width: 8; }
.button-face { fill: #fff; stroke: #3d0410; stroke-width: 3; }
.crossing:is(:hover, :focus-visible) .reach { stroke: #1487b3; }
.flipped .button-face { fill: #0d6688; stroke: #fff; }
.flipped text { fill: #fff; }

.line path { fill: none; stroke: transparent; stroke-linejoin: round; pointer-events: stroke; }
.line:is(:hover, :focus-visible) path:not(.tops) { stroke: rgb(20 135 179 / 0.55); }

/* This is only there to light up while the pointer is on one of the line's top strands. */
.line .whole { pointer-events: none; }
