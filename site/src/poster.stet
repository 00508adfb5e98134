// The laying plan at its true size, on pages to be taped together. Its drawings are in millimeters.
import ./paging { Page, Paging, caption_depth }
import ./pie { Pie }
import ./pieces { CutStrip }
import ./plan { Labels, Strips }
import ./ruler { Ruler }

// A digit is about two thirds as high as its font's size, so these are over 1.5 mm.
const least_font_size = 2.4

pub view Poster(pie: Pie, cut_strips: List<CutStrip>) {
  live paged = Paging.of(pie.design.dish_cm)

  for i, page in @paged.pages key i {
    (width, height) = page.size()
    title = "Page {i + 1} of {@paged.pages.size}: {page.part.label}"
    <section class="poster-page" aria-label={title}>
      <svg
        viewBox="0 0 {width} {height}"
        width="{width}mm"
        role="img"
        aria-label="Where the strips go"
      >
        <g transform="{if page.is_sideways() { "translate(0 {height}) rotate(-90)" } else { "" }} translate({-page.left} {-page.top})">
          <Drawing pie={pie} cut_strips={cut_strips} paged={@paged}/>
          <Caption title={title} page={page} paged={@paged} pie={pie}/>
        </g>
      </svg>
    </section>
  }
}

view Drawing(pie: Pie, cut_strips: List<CutStrip>, paged: Paging) {
  live units = pie.design.units_per_mm()

  <g transform="scale({1.0 / @units})"><Strips pie={pie} only={none}/></g>
  for i, (from, to) in paged.seams key i {
    <line class="seam" x1={from.x} y1={from.y} x2={to.x} y2={to.y}/>
  }
  <g transform="scale({1.0 / @units})">
    <Labels
      pie={pie}
      cut_strips={cut_strips}
      size={max(0.48 * pie.width, least_font_size * @units)}
    />
  </g>
  for i, at in paged.crosses key i {
    <g class="cross" transform="translate({at.x} {at.y})">
      <circle r="3"/>
      <path d="M-5 0H5M0 -5V5"/>
    </g>
  }
}

view Caption(title: Str, page: Page, paged: Paging, pie: Pie) {
  <g
    class="caption"
    transform="rotate({page.part.facing}) translate(-90 {-paged.reach - caption_depth})"
  >
    <text class="title" y="4">{title}</text>
    <text y="10">
      "The laying plan at true size, for a {pie.design.dish_cm} cm dish. "
      if not paged.seams.is_empty() {
        "Cut one page along the dotted line, and lay it on the next so that their crosses match."
      }
    </text>
    <text y="14.5">{plan.legend}</text>
    <g transform="translate(0 18)"><Ruler/></g>
  </g>
}
