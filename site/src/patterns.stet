// Ready-made designs to start from. Each is made of ordinary lines, such as a baker might draw.
import math { pi, tau }
import random
import ./design { Copies, Line }
import ./vector { Vector }

pub table Pattern | label: Str {
  rosette         | "Rosette"
  plait           | "Plait"
  star            | "Star"
  hearts          | "Hearts"
  swirl           | "Swirl"
  lattice         | "Lattice"
}

// The patterns reach this far from the center, which leaves a little filling inside the crust.
const outer = 860.0

pub fn Pattern.lines(self) -> List<Line> {
  match self {
    :rosette => [wave(8, 4, 215.0, outer)]
    :plait => [wave(12, 3, 490.0, outer), wave(3, 2, 90.0, 340.0)]
    :star => [spirograph(6, 3, 200.0), ring(690.0)]
    :hearts => [traced(5, t => heart(tau * t))]
    :swirl => [traced(6, t => curl(t))]
    :lattice => [105.0, 315.0, 525.0, 735.0].map(offset => chord(offset))
  }
}

// A knot of random proportions.
pub fn surprise(seed: Int) -> List<Line> {
  var rng = random.new(seed)
  lobes = rng.between(5, 9)
  inner = 170.0 + 110.0 * rng.float()
  threaded = ring(620.0 + 90.0 * rng.float())
  match rng.below(4) {
    0 => [spirograph(lobes, (lobes + 1) / 2, inner)]
    1 => [spirograph(lobes, lobes / 2, inner), threaded]
    2 => [wave(lobes + 2, 3, inner + 60.0, outer)]
    else => [
      wave(2 * (lobes / 2) + 3, 2, 620.0, outer),
      wave(lobes / 2 + 1, 2, 130.0, inner + 220.0),
    ]
  }
}

// One lobe of a strip that swings in and out `lobes` times while it goes round the pie `laps`
// times. Its copies join up end to end.
fn wave(lobes: Copies, laps: Int, nearest: F64, farthest: F64) -> Line {
  traced(lobes, t => {
    radius = (farthest + nearest) / 2.0 + (farthest - nearest) / 2.0 * (tau * t).cos()
    Vector.toward(tau * F64(laps) * t / F64(lobes)) * radius
  })
}

// The same, for a pen on a wheel that spins backward as it goes round, which makes looped petals.
fn spirograph(lobes: Copies, laps: Int, inner: F64) -> Line {
  traced(lobes, t => {
    angle = tau * F64(laps) * (t - 0.5) / F64(lobes)
    Vector.toward(angle) * ((outer + inner) / 2.0)
      + Vector.toward(angle - tau * (t - 0.5)) * ((outer - inner) / 2.0)
  })
}

fn ring(radius: F64) -> Line { traced(1, t => Vector.toward(tau * t) * radius) }

fn chord(offset: F64) -> Line {
  traced(4, t => Vector { x: 1400.0 * t - 700.0, y: offset }.rotated(pi / 4.0))
}

fn heart(t: F64) -> Vector {
  x = 16.0 * t.sin().powi(3)
  y = 13.0 * t.cos() - 5.0 * (2.0 * t).cos() - 2.0 * (3.0 * t).cos() - (4.0 * t).cos()
  Vector { x: x * 27.0, y: -490.0 - y * 27.0 }
}

// A line that sweeps in from the crust, loops once, and sweeps out again.
fn curl(t: F64) -> Vector {
  s = 2.0 * t - 1.0
  Vector { x: 760.0 * s - 560.0 * (pi * s).sin(), y: -450.0 + 280.0 * (pi * s).cos() }
}

// Follows `position` from 0 to 1.
fn traced(copies: Copies, position: fn(F64) -> Vector) -> Line {
  path = List.filled_by(81, i => position(F64(i) / 80.0))
  Line.traced(path, copies) else panic("a pattern's line is too short")
}
