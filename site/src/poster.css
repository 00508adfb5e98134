.poster-page { padding: min(8mm, 2vw); border-radius: 3px; background: #fff; box-shadow: 0 0.4rem 1.2rem rgb(0 0 0 / 0.3); }
svg { display: block; max-width: 100%; height: auto; overflow: hidden; }

.seam, .cross { fill: none; stroke: #000; stroke-width: 0.25; }
.seam { stroke-dasharray: 0 1; stroke-linecap: round; }
text { fill: #33201a; font-size: 2.7px; dominant-baseline: central; }
.title { font-size: 4.5px; font-weight: 700; }

/* These margins are narrower than the templates', which saves a page for some dishes. */
@page poster { margin: 8mm; }

@media print {
  .poster-page { page: poster; padding: 0; box-shadow: none; break-inside: avoid; }
  .poster-page + .poster-page { break-before: page; }
  svg { max-width: none; margin: 0 auto; }
}
