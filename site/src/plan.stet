// A line drawing of the pie, which shows where each strip starts and where each number is.
import ./design { rim }
import ./drawing
import ./pie { Pie, strip_name }
import ./templates

// If only one strip is being printed, that one is tinted.
pub view Plan(pie: Pie, only: Size?) {
  live strips = drawing.path_of(pie.weave.tangle.strips)

  <svg
    class="plan"
    viewBox="-1140 -1140 2280 2280"
    role="img"
    aria-label="Where the strips go"
    font-size={0.48 * pie.width}
  >
    <circle class="filling" r={rim}/>
    <path class="outline" d={@strips} stroke-width={pie.width}/>
    <path class="inside" d={@strips} stroke-width={pie.width - 9.0}/>
    <path class="outline" d={drawing.bridges_path(pie, 0.0)} stroke-width={pie.width}/>
    <path class="inside" d={drawing.bridges_path(pie, 3.0)} stroke-width={pie.width - 9.0}/>
    if only is some(strip) {
      <path
        class="tint"
        d={drawing.path_of([pie.weave.tangle.strips[strip]])}
        stroke-width={pie.width}
      />
    }
    <circle class="rim" r={rim}/>
    for strip in 0..pie.strip_count() { <Start pie={pie} strip={strip}/> }
    for i, crossing in pie.crossings() key i {
      <text class="crossing-number" x={crossing.at.x} y={crossing.at.y}>{i + 1}</text>
    }
  </svg>
}

// An arrow with the strip's letter, where its template begins.
view Start(pie: Pie, strip: Size) {
  curve = pie.weave.tangle.strips[strip]
  along = templates.start_of(pie, strip)
  size = min(pie.width, 100.0)
  at = curve.at(along) - curve.heading_at(along) * (if curve.is_loop { 0.0 } else { 0.7 * size })

  <g class="start" transform="translate({at.x} {at.y}) scale({size / 100.0})">
    <path
      d="M-46 -34H20L66 0 20 34H-46L-36 0Z"
      transform="rotate({curve.heading_at(along).degrees()})"
    />
    <text font-size="46">{strip_name(strip)}</text>
  </g>
}
