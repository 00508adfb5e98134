import ./helpers { pie_of }

test "each pattern has the strips and crossings that its geometry gives, at full width" {
  found = Pattern.all.map(pattern => {
    pie = pie_of(pattern.lines())
    (pie.strip_count(), pie.crossings().size, Int(pie.width_mm))
  })

  // A wave of n lobes and k laps has gcd(n, k) strips, and crosses n (k - 1) times.
  expect found == [(4, 24, 10), (4, 27, 10), (4, 24, 10), (5, 10, 10), (6, 24, 10), (16, 60, 10)]
}

test "a surprise is always a knot that fits" (seed: u32) {
  set_time_limit(120s)
  expect pie_of(surprise(seed)).crossings().size >= 5
}
