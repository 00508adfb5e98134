import codec
import sha256
import ./design { Design, WidthMm }
import ./drawing
import ./helpers { pie_of }
import ./pie { Pie }

test "each pattern has the strips and crossings that its geometry gives, at full width" {
  found = Pattern.all.map(pattern => {
    pie = pie_of(pattern.lines())
    (pie.strip_count(), pie.crossings().size, Int(pie.width_mm))
  })

  // A wave of n lobes and k laps has gcd(n, k) strips, and crosses n (k - 1) times.
  expect found == [(4, 24, 10), (4, 27, 10), (4, 24, 10), (5, 10, 10), (6, 24, 10), (16, 60, 10)]
}

test "a surprise is always a knot that fits" (seed: u32) {
  set_time_limit(120s)
  expect pie_of(surprise(seed)).crossings().size >= 5
}

// The start of a hash of the strips as they're drawn, and of which are on top.
fn fingerprint(pies: [Pie]) -> Text {
  paths = pies.map(pie => drawing.path_of(pie.weave.tangle.strips) + drawing.bridges_path(pie, 0.0))
  codec.hex(sha256.sha256(paths.join(""))[..4])
}

// A saved flip is found by its position, so a pie that's laid out differently may lose it.
test "the patterns that have room at 8 to 16 mm get those widths, and are laid out as ever" {
  set_time_limit(2m)
  found = Pattern.all.map(pattern => {
    settings = List.filled_by(if pattern == :lattice { 6 } else { 9 }, i => 8 + i)
    pies = settings.map(
      mm => Pie.of(Design { lines: pattern.lines(), width_mm: WidthMm(mm) }) else panic("no room")
    )
    expect pies.map(pie => Int(pie.width_mm)) == settings
    fingerprint(pies)
  })

  expect found == ["4cf81b1a", "befb3e7b", "46385c5f", "f3ac636a", "ba2ed768", "f6b7dfad"]
}
