.desk {
  display: flex;
  flex-wrap: wrap;
  justify-content: center;
  align-items: flex-start;
  align-content: flex-start;
  gap: 1.2rem;
  min-height: calc(100dvh - var(--masthead-height));
  padding: 1.2rem 0.8rem 3rem;
  background: var(--cloth);
}

.print-bar, .group { display: flex; flex-wrap: wrap; justify-content: center; align-items: center; }
.print-bar { gap: 0.8rem 2.5rem; width: 100%; }
.group { gap: 0.6rem; }
.longest, .choice { padding: 0.4rem 0.9rem; border-radius: var(--radius); background: var(--paper); }
.longest { width: 14rem; }
.print-bar select { width: auto; background-color: #fff; }

.paper {
  width: min(100%, 180mm + 3.5rem);
  padding: 1.5rem min(1.75rem, 3vw);
  border-radius: 3px;
  background: #fff;
  color: #33201a;
  box-shadow: 0 0.4rem 1.2rem rgb(0 0 0 / 0.3);
}

/* The plan stays beside the templates as they scroll, so it has to fit the window's height. */
.laying { flex: 1 1 24rem; max-width: max(24rem, 100dvh - 8rem); position: sticky; top: 1rem; }
.on-paper { display: none; }

h2 { margin: 0 0 0.3rem; font: 600 1.5rem var(--font-heading); }
h3 { margin: 1rem 0 0; font-size: 1rem; break-after: avoid; }
h3 small { font-weight: normal; color: #6b5a52; }
section p { margin: 0 0 0.5rem; font-size: 0.9rem; }
.summary { font-weight: 600; }

.row { display: block; max-width: 100%; height: auto; break-inside: avoid; }
text { fill: #33201a; dominant-baseline: central; }
.aside { fill: #6b5a52; font-size: 2.9px; }
.pastry { fill: #fcf1d7; }
.cut { fill: none; stroke: #33201a; stroke-width: 0.3; }
.join { stroke-dasharray: 1 0.8; }

.band { fill: #fff; }
.band.under { fill: #cdbca6; }
.band, .spare, .hatch, .leader { stroke: #33201a; stroke-width: 0.12; }
.mark text, .name { text-anchor: middle; }
.crossing-number, .name { font-weight: 700; stroke: #fff; stroke-width: 0.12em; paint-order: stroke; }
.name { fill: #a3122f; font-style: italic; }
.runs-left { text-anchor: end; }

/* A shared template's other pieces have their numbers in columns below it. */
.lead-in, .others { display: block; margin: 0.2rem 0 0 5%; }
.lead-in, .others dt, .others dd { font-size: 0.75rem; }
.lead-in { color: #6b5a52; break-before: avoid; break-after: avoid; }
.others div { display: flex; padding: 0.1em 0; border-top: 1px solid #e6dccd; break-inside: avoid; }
.others dt { flex: 0 0 3.5em; color: #a3122f; font-weight: 700; font-style: italic; }
.others dd { flex: 1; display: grid; grid-template-columns: repeat(auto-fill, 5.8em); gap: 0.1em; margin: 0; }
.listed { text-align: center; white-space: nowrap; }
.listed.under { background: #cdbca6; print-color-adjust: exact; }

@media print {
  .desk { display: block; min-height: 0; padding: 0; background: none; }
  .print-bar, .on-screen { display: none; }
  .on-paper { display: block; }
  .paper { width: 180mm; padding: 0; box-shadow: none; }
  .laying { position: static; max-width: none; margin-top: 8mm; break-inside: avoid; }
  .row { max-width: none; }
}
