import ./flat { in_mm }
import ./helpers { across, down, pie_of, place_on, points, points_in, polygon, polyline }
import ./patterns { Pattern }
import ./pieces

test "a loop's path is closed" {
  curves = [polyline([(0, 0), (5, 0)]), polygon([(1, 1), (2, 1), (2, 2)])]
  expect path_of(curves) == "M0.0 0.0L5.0 0.0M1.0 1.0L2.0 1.0L2.0 2.0Z"
}

// A strip is 87 wide, and the bridge goes on for 0.4 of that on each side.
test "the bridge lies along whichever strip is on top, and spans the other" {
  var pie = pie_of([across(0), down(0)])
  bridge = points_in(bridges_path(pie, 0.0))
  expect (bridge[10] - bridge[0]).distance(Vector { x: 156.5 }) < 1.0

  pie.flip(0)
  turned = points_in(bridges_path(pie, 0.0))
  expect (turned[10] - turned[0]).distance(Vector { y: 156.5 }) < 1.0
}

test "shadows fall beside the top strip, and not on it" {
  pie = pie_of([across(0), down(0)])
  middle = pie.crossings()[0].at
  offsets = points_in(shadows_path(pie, 0.5)).map(point => (point - middle).y)
  expect offsets.all(y => 42.0 < y.abs() < 87.0) and offsets.count(y => y < 0.0) * 2 == offsets.size
}

test "a bridge stops halfway to a crossing that's close by" {
  bridge = points_in(bridges_path(pie_of([across(0), down(0), down(130)]), 0.0))
  expect bridge[10].x.is_near(63.0, 1.0)
}

test "in every pattern, each bridge lies along the strand that the templates call over" {
  var pie = pie_of(Pattern.all[each(0..Pattern.all.size)].lines())
  for crossing in 0..pie.crossings().size by 3 { pie.flip(crossing) }
  drawn = points_in(bridges_path(pie, 0.0)).chunks(11).list()
  expect drawn.size == pie.crossings().size
  for cut_strip in pieces.cut_strips_of(pie) {
    for piece in cut_strip.pieces {
      for mark in piece.marks() {
        middle = if piece.end.meets == :hidden and mark == piece.marks().last() {
          in_mm(piece.spare_from())
        } else {
          mark.middle_mm()
        }

        expect place_on(pie, cut_strip.strip, piece, middle)
            .distance(pie.crossings()[mark.number - 1].at)
          < 0.1

        // Half a width from the crossing, only the top strand is still under the bridge's middle.
        beyond = place_on(pie, cut_strip.strip, piece, middle + F64(pie.width_mm) / 2.0)
        is_covered = Curve(drawn[mark.number - 1].list())
          .resampled(1.0).points
          .any(point => point.distance(beyond) < 3.0)
        expect is_covered == mark.is_over
      }
    }
  }
}
