// The pie as it looks from above. Its colors are in picture.css, and follow `--doneness`.
import math { pi, tau }
import random
import ./design { filling_radius, rim }
import ./drawing
import ./pie { Pie }
import ./vector { Vector }

// The board is a square that reaches this far from the pie's center.
pub const board_reach = 1180.0
pub const view_box: Text = "{-board_reach} {-board_reach} {2.0 * board_reach} {2.0 * board_reach}"

// Dough looks rounded because it's stroked several times, each narrower and paler than the last.
data Coat { width: F64, paleness: Int }

const coats: List<Coat> = [
  (1.0, 0), (0.95, 40), (0.89, 64), (0.81, 80), (0.7, 91), (0.54, 97), (0.3, 100),
].map(((width, paleness)) => Coat { width, paleness })

const cherries: List<Vector> = scattered_cherries()
const sugar_grains: List<Vector> = scattered_sugar()
const crimp_count = 48

// Cherries lie as a sunflower's seeds do, with a little disorder.
fn scattered_cherries() -> List<Vector> {
  var rng = random.new(7)
  List.filled_by(150, i => {
    place = Vector.toward(F64(i) * pi * (3.0 - (5.0).sqrt())) * (76.0 * (F64(i) + 0.5).sqrt())
    place + Vector.toward(tau * rng.float()) * 14.0
  })
}

fn scattered_sugar() -> List<Vector> {
  var rng = random.new(3)
  List.filled_by(44, _ => Vector { x: rng.float(), y: rng.float() } * 165.0)
}

pub view Filling(is_bubbling: Bool) {
  <svg class="layer" viewBox={view_box} aria-hidden="true">
    <defs>
      <radialGradient id="cherry" cx="0.38" cy="0.34" r="0.7">
        <stop offset="0" stop-color="#c8203c"/>
        <stop offset="0.6" stop-color="#96102b"/>
        <stop offset="1" stop-color="#5c0619"/>
      </radialGradient>
    </defs>
    <circle class="dish" r="1140"/>
    <circle class="dish-band" r="1120"/>
    <circle class="juice" r={rim}/>
    for i, at in cherries key i {
      <circle cx={at.x} cy={at.y} r={57 + i * 7 % 9} fill="url(#cherry)"/>
      <path class="glint" d="M{at.x - 34.0} {at.y - 12.0}a36 36 0 0 1 22 -22"/>
    }
    <circle class="stewed" r={rim}/>
    if is_bubbling {
      for i in 0..70 {
        at = cherries[2 * i].rotated(0.5)
        <circle
          class="bubble"
          cx={at.x}
          cy={at.y}
          r={20 + i % 4 * 6}
          style.animation-delay="{1200 + i * 37 % 70 * 45}ms"
        />
      }
    }
  </svg>
}

pub view Pastry(pie: Pie, doneness: F64) {
  live puffed = pie.width * (1.0 + 0.05 * doneness)
  live strips = drawing.path_of(pie.weave.tangle.strips)

  <svg class="layer" viewBox={view_box} aria-hidden="true">
    for i, spread in [1.1, 1.25, 1.42] key i {
      <path class="cast" d={@strips} stroke-width={pie.width * spread} transform="translate(4 9)"/>
    }
    for i, coat in coats key i { <Dough path={@strips} width={@puffed} coat={coat}/> }
    // Each coat is a little longer than the one below, so that no seam shows at a bridge's ends.
    <g class="bridges">
      for i, coat in coats key i {
        <Dough path={drawing.bridges_path(pie, 1.5 * F64(i))} width={@puffed} coat={coat}/>
      }
    </g>
    <Blur id="soften" radius={0.04 * pie.width}/>
    <g filter="url(#soften)">
      for i, depth in [0.1, 0.22, 0.38] key i {
        <path class="shade" d={drawing.shadows_path(pie, depth)}/>
      }
    </g>
    if doneness > 0.0 { <Glaze pie={pie} strips={@strips}/> }
    <Crust/>
    if doneness > 0.0 { <Sugar strips={@strips} width={pie.width}/> }
  </svg>
}

// The egg wash browns and shines most where a strip is lifted over another.
view Glaze(pie: Pie, strips: Str) {
  live humps = drawing.bridges_path(pie, -0.3 * pie.width)

  <Blur id="blush" radius={0.15 * pie.width}/>
  <g class="browning" stroke-width={0.45 * pie.width} filter="url(#blush)">
    <path d={strips} opacity="0.3"/>
    <path d={@humps} opacity="0.7"/>
  </g>
  <path
    class="shine"
    d={@humps}
    stroke-width={0.09 * pie.width}
    transform="translate({-0.14 * pie.width} {-0.17 * pie.width})"
    filter="url(#soften)"
  />
}

view Sugar(strips: Str, width: F64) {
  <pattern
    id="sugar"
    width="170"
    height="170"
    patternUnits="userSpaceOnUse"
    patternTransform="rotate(23)"
  >
    for i, grain in sugar_grains key i {
      <rect class="grain" x={grain.x} y={grain.y} width={3 + i % 3} height="4"/>
    }
  </pattern>
  <g class="sugar" stroke="url(#sugar)">
    <path d={strips} stroke-width={0.8 * width}/>
    <circle r="1016" stroke-width="110"/>
  </g>
}

// The crust is crimped into slanting ridges, like a rope.
view Crust() {
  <radialGradient id="crimp">
    <stop class="toasted" offset="0"/>
    <stop class="crown" offset="0.65"/>
    <stop class="edge" offset="1"/>
  </radialGradient>
  <circle class="crust-shade" r={filling_radius + 15.0} filter="url(#soften)"/>
  <circle class="dough" r="1016" stroke-width="112" style.--paleness="0%"/>
  for i in 0..crimp_count {
    <ellipse
      rx="112"
      ry="46"
      fill="url(#crimp)"
      transform="rotate({360.0 * F64(i) / F64(crimp_count)}) translate(0 -1016) rotate(-38)"
    />
  }
}

view Dough(path: Str, width: F64, coat: Coat) {
  <path
    class="dough"
    d={path}
    stroke-width={width * coat.width}
    style.--paleness="{coat.paleness}%"
  />
}

// A filter's usual region is relative to its shape, and would clip a straight or a small one.
view Blur(id: HtmlName, radius: F64) {
  <filter
    id={id}
    filterUnits="userSpaceOnUse"
    x={-rim}
    y={-rim}
    width={2.0 * rim}
    height={2.0 * rim}
  >
    <feGaussianBlur stdDeviation={radius}/>
  </filter>
}
