// The strips and the crust. Their colors, raw and baked, are in pastry.css.
import random
import ./design { filling_radius, rim }
import ./dish { view_box }
import ./drawing
import ./pie { Pie }
import ./vector { Vector }

table Look | puff: F64 {
  raw      | 1.0
  baked    | 1.05
}

// Dough looks rounded because it's stroked several times, each narrower and paler than the last.
data Coat { width: F64, paleness: Int }

const coats: List<Coat> = [
  (1.0, 0), (0.95, 40), (0.89, 64), (0.81, 80), (0.7, 91), (0.54, 97), (0.3, 100),
].map(((width, paleness)) => Coat { width, paleness })

const sugar_grains: List<Vector> = scattered_sugar()
const crimp_count = 48

fn scattered_sugar() -> List<Vector> {
  var rng = random.new(3)
  List.filled_by(44, _ => Vector { x: rng.float(), y: rng.float() } * 165.0)
}

// Painting a dense weave is slow, so the baked pastry is painted once, and fades in over the raw.
pub view Pastry(pie: Pie, doneness: F64) {
  live strips = drawing.path_of(pie.weave.tangle.strips)

  <svg class="raw" viewBox={view_box} aria-hidden="true">
    <Blur id="soften" radius={0.04 * pie.width}/>
    for i, spread in [1.1, 1.25, 1.42] key i {
      <path class="cast" d={@strips} stroke-width={pie.width * spread} transform="translate(4 9)"/>
    }
    <Strips pie={pie} strips={@strips} look={:raw}/>
    <Crust look={:raw}/>
  </svg>
  if doneness > 0.0 {
    <svg class="baked" viewBox={view_box} aria-hidden="true" style.opacity={doneness}>
      <Strips pie={pie} strips={@strips} look={:baked}/>
      <Glaze pie={pie} strips={@strips}/>
      <Crust look={:baked}/>
      <Sugar strips={@strips} width={pie.width}/>
    </svg>
  }
}

// The strips are drawn whole, and then the top strand of each crossing is drawn again, as a bridge.
view Strips(pie: Pie, strips: Str, look: Look) {
  live width = pie.width * look.puff

  for i, coat in coats key i { <Dough path={strips} width={@width} coat={coat}/> }

  // Each coat is a little longer than the one below, so that no seam shows at a bridge's ends.
  <g class="bridges">
    for i, coat in coats key i {
      <Dough path={drawing.bridges_path(pie, 1.5 * F64(i))} width={@width} coat={coat}/>
    }
  </g>
  <g filter="url(#soften)">
    for i, depth in [0.1, 0.22, 0.38] key i {
      <path class="shade" d={drawing.shadows_path(pie, depth)}/>
    }
  </g>
}

// The egg wash browns and shines most where a strip is lifted over another.
view Glaze(pie: Pie, strips: Str) {
  live humps = drawing.bridges_path(pie, -0.3 * pie.width)

  <Blur id="blush" radius={0.15 * pie.width}/>
  <g class="browning" stroke-width={0.45 * pie.width} filter="url(#blush)">
    <path d={strips} opacity="0.3"/>
    <path d={@humps} opacity="0.7"/>
  </g>
  <path
    class="shine"
    d={@humps}
    stroke-width={0.09 * pie.width}
    transform="translate({-0.14 * pie.width} {-0.17 * pie.width})"
    filter="url(#soften)"
  />
}

view Sugar(strips: Str, width: F64) {
  <pattern
    id="sugar"
    width="170"
    height="170"
    patternUnits="userSpaceOnUse"
    patternTransform="rotate(23)"
  >
    for i, grain in sugar_grains key i {
      <rect class="grain" x={grain.x} y={grain.y} width={3 + i % 3} height="4"/>
    }
  </pattern>
  <g class="sugar" stroke="url(#sugar)">
    <path d={strips} stroke-width={0.8 * width}/>
    <circle r="1016" stroke-width="110"/>
  </g>
}

// The crust is crimped into slanting ridges, like a rope.
view Crust(look: Look) {
  <radialGradient id="crimp-{Int(look)}">
    <stop class="toasted" offset="0"/>
    <stop class="crown" offset="0.65"/>
    <stop class="edge" offset="1"/>
  </radialGradient>
  <circle class="crust-shade" r={filling_radius + 15.0} filter="url(#soften)"/>
  <circle class="dough" r="1016" stroke-width="112" style.--paleness="0%"/>
  for i in 0..crimp_count {
    <ellipse
      rx="112"
      ry="46"
      fill="url(#crimp-{Int(look)})"
      transform="rotate({360.0 * F64(i) / F64(crimp_count)}) translate(0 -1016) rotate(-38)"
    />
  }
}

view Dough(path: Str, width: F64, coat: Coat) {
  <path
    class="dough"
    d={path}
    stroke-width={width * coat.width}
    style.--paleness="{coat.paleness}%"
  />
}

// A filter's usual region is relative to its shape, and would clip a straight or a small one.
view Blur(id: HtmlName, radius: F64) {
  <filter
    id={id}
    filterUnits="userSpaceOnUse"
    x={-rim}
    y={-rim}
    width={2.0 * rim}
    height={2.0 * rim}
  >
    <feGaussianBlur stdDeviation={radius}/>
  </filter>
}
