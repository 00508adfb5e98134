// The dish and its filling, as they look from above.
import math { pi, tau }
import random
import ./design { rim }
import ./vector { Vector }

// The board is a square that reaches this far from the pie's center.
pub const board_reach = 1180.0
pub const view_box: Text = "{-board_reach} {-board_reach} {2.0 * board_reach} {2.0 * board_reach}"

const cherries: List<Vector> = scattered_cherries()

// Cherries lie as a sunflower's seeds do, with a little disorder.
fn scattered_cherries() -> List<Vector> {
  var rng = random.new(7)
  List.filled_by(150, i => {
    place = Vector.toward(F64(i) * pi * (3.0 - (5.0).sqrt())) * (76.0 * (F64(i) + 0.5).sqrt())
    place + Vector.toward(tau * rng.float()) * 14.0
  })
}

pub view Filling() {
  <svg class="layer" viewBox={view_box} aria-hidden="true">
    <defs>
      <radialGradient id="cherry" cx="0.38" cy="0.34" r="0.7">
        <stop offset="0" stop-color="#c8203c"/>
        <stop offset="0.6" stop-color="#96102b"/>
        <stop offset="1" stop-color="#5c0619"/>
      </radialGradient>
    </defs>
    <circle class="dish" r="1140"/>
    <circle class="dish-band" r="1120"/>
    <circle class="juice" r={rim}/>
    for i, at in cherries key i {
      <circle cx={at.x} cy={at.y} r={57 + i * 7 % 9} fill="url(#cherry)"/>
      <path class="glint" d="M{at.x - 34.0} {at.y - 12.0}a36 36 0 0 1 22 -22"/>
    }
  </svg>
}

pub view Bubbles() {
  <svg class="layer" viewBox={view_box} aria-hidden="true">
    for i in 0..70 {
      at = cherries[2 * i].rotated(0.5)
      <circle
        class="bubble"
        cx={at.x}
        cy={at.y}
        r={20 + i % 4 * 6}
        style.animation-delay="{1200 + i * 37 % 70 * 45}ms"
      />
    }
  </svg>
}
