.plan { display: block; width: 100%; }
.strips { fill: none; stroke-linejoin: round; }
.filling { fill: #f6e4e2; }
.outline { stroke: #33201a; }
.inside { stroke: #fff; }
.tint { stroke: #efb65a; stroke-opacity: 0.5; }
.rim { stroke: #33201a; stroke-width: 8; }

text { fill: #33201a; font-weight: 600; text-anchor: middle; dominant-baseline: central; }
.halo { fill: none; stroke: #fff; stroke-width: 0.3; }
.dashes { fill: none; stroke: #000; stroke-width: 0.14; stroke-dasharray: 1.2 0.8; }
.join-in-view { stroke: #000; }
.arrow path { fill: #a3122f; }
.arrow text { fill: #fff; }
.crossing-number { stroke: #fff; stroke-width: 0.15em; paint-order: stroke; }
