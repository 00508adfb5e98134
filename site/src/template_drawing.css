h3 { margin: 1rem 0 0; font-size: 1rem; break-after: avoid; }
h3 small { font-weight: normal; color: #6b5a52; }

.row { display: block; max-width: 100%; height: auto; break-inside: avoid; }
text { fill: #33201a; dominant-baseline: central; }
.aside { fill: #6b5a52; font-size: 2.9px; }
.pastry { fill: #fcf1d7; }
.cut { fill: none; stroke: #33201a; stroke-width: 0.3; }
.join { stroke-dasharray: 1 0.8; }

.band { fill: #fff; }
.band.under { fill: #cdbca6; }
.band, .spare, .hatch, .leader { stroke: #33201a; stroke-width: 0.12; }
.mark text, .name { text-anchor: middle; }
.crossing-number, .name { font-weight: 700; stroke: #fff; stroke-width: 0.12em; paint-order: stroke; }
.name { fill: #a3122f; font-style: italic; }
.runs-left { text-anchor: end; }

/* A shared template's other pieces have their numbers in columns below it. */
.lead-in, .others { display: block; margin: 0.2rem 0 0 5%; }
.lead-in, .others dt, .others dd { font-size: 0.75rem; }
.lead-in { color: #6b5a52; break-before: avoid; break-after: avoid; }
.others div { display: flex; padding: 0.1em 0; border-top: 1px solid #e6dccd; break-inside: avoid; }
.others dt { flex: 0 0 3.5em; color: #a3122f; font-weight: 700; font-style: italic; }
.others dd { flex: 1; display: grid; grid-template-columns: repeat(auto-fill, 5.8em); gap: 0.1em; margin: 0; }
.listed { text-align: center; white-space: nowrap; }
.listed.under { background: #cdbca6; print-color-adjust: exact; }

@media print {
  .row { max-width: none; }
}
