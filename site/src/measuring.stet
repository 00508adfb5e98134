// Straightens out one of a pie's strips, and measures it and its crossings in micrometers.
import ./flat { FlatStrip, Micrometers, Overlap, millimeter }
import ./pie { Pie }

pub fn flattened(pie: Pie, strip: Size) -> FlatStrip {
  claim result.is_loop == pie.weave.tangle.strips[strip].is_loop
  claim 2 * result.join_spare == pie.width_mm * millimeter

  // A join can be hidden just where this strip's strand isn't the one on top.
  claim result.overlaps.size == pie.weave.tangle.routes[strip].strands.size
  claim every i, strand in pie.weave.tangle.routes[strip].strands {
    result.overlaps[i].is_under == (strand != pie.weave.top(strand.crossing))
  }

  route = pie.weave.tangle.routes[strip]
  start = start_of(pie, strip)
  length = measured(pie, pie.weave.tangle.strips[strip].length())
  overlaps = route.strands.map(strand => {
    (from, to) = pie.overlap_at(strand)
    Overlap {
      from: max(measured(pie, from - start), 0),
      middle: measured(pie, pie.weave.tangle.place(strand).along - start),
      to: min(measured(pie, to - start), length),
      is_under: not pie.weave.is_over(strand),
    }
  })

  FlatStrip { length, is_loop: route.is_loop, join_spare: pie.width_mm * millimeter / 2, overlaps }
}

// The length is in the pie's units.
fn measured(pie: Pie, length: F64) -> Micrometers {
  (length / pie.design.units_per_mm() * F64(millimeter)).round().to_int() else panic("not a length")
}

// How far along a strip it's measured from, in the pie's units. For a loop that's midway between
// two crossings, so that every mark is within one lap.
pub fn start_of(pie: Pie, strip: Size) -> F64 {
  route = pie.weave.tangle.routes[strip]
  if not route.is_loop or route.strands.is_empty() { return 0.0 }

  (first_begins, _) = pie.overlap_at(route.strands[0])
  (_, last_ends) = pie.overlap_at(route.strands[route.strands.size - 1])
  (last_ends - pie.weave.tangle.strips[strip].length() + first_begins) / 2.0
}
