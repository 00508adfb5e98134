.ruler { fill: none; stroke: #33201a; stroke-width: 0.3; }
.aside { fill: #6b5a52; font-size: 2.9px; dominant-baseline: central; }
