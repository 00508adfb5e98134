// A line drawing of the pie, which shows where each piece, each join and each number is.
import ./design { rim }
import ./drawing
import ./flat { in_mm }
import ./marks { widest_gap_mm }
import ./pie { Pie }
import ./pieces { CutStrip, Piece, along_strip }

pub const legend = "Each arrow names a piece, and points to its far end. A dashed ring is a hidden join, and a solid bar is a join in view."

// If only one strip is being printed, that one is tinted.
pub view Plan(pie: Pie, cut_strips: List<CutStrip>, only: Size?) {
  <svg class="plan" viewBox="-1060 -1060 2120 2120" role="img" aria-label="Where the strips go">
    <Strips pie={pie} only={only}/>
    <Labels pie={pie} cut_strips={cut_strips} size={0.48 * pie.width}/>
  </svg>
}

pub view Strips(pie: Pie, only: Size?) {
  live strips = drawing.path_of(pie.weave.tangle.strips)

  <g class="strips">
    <circle class="filling" r={rim}/>
    <path class="outline" d={@strips} stroke-width={pie.width}/>
    <path class="inside" d={@strips} stroke-width={pie.width - 9.0}/>
    <path class="outline" d={drawing.bridges_path(pie, 0.0)} stroke-width={pie.width}/>
    <path class="inside" d={drawing.bridges_path(pie, 3.0)} stroke-width={pie.width - 9.0}/>
    if only is some(strip) {
      <path
        class="tint"
        d={drawing.path_of([pie.weave.tangle.strips[strip]])}
        stroke-width={pie.width}
      />
    }
    <circle class="rim" r={rim}/>
  </g>
}

// `size` is that of the numbers. They're drawn last, so that nothing covers them.
pub view Labels(pie: Pie, cut_strips: List<CutStrip>, size: F64) {
  for cut_strip in cut_strips key cut_strip.strip {
    for i, piece in cut_strip.pieces key i {
      <Join pie={pie} strip={cut_strip.strip} piece={piece} size={size}/>
    }
  }
  for cut_strip in cut_strips key cut_strip.strip {
    for i, piece in cut_strip.pieces key i {
      <Arrow
        pie={pie}
        strip={cut_strip.strip}
        piece={piece}
        name={cut_strip.piece_name(i)}
        size={min(size, 46.0)}
      />
    }
  }
  for i, crossing in pie.crossings() key i {
    <text class="crossing-number" x={crossing.at.x} y={crossing.at.y} font-size={size}>
      {i + 1}
    </text>
  }
}

// The join at a piece's far end, if it has one.
view Join(pie: Pie, strip: Size, piece: Piece, size: F64) {
  curve = pie.weave.tangle.strips[strip]
  along = along_strip(pie, strip, piece, in_mm(piece.spare_from()))
  at = curve.at(along)
  across = curve.heading_at(along).sideways() * (0.62 * pie.width)

  match piece.end.meets {
    :crust => {}
    :hidden => <g class="hidden-join" transform="translate({at.x} {at.y}) scale({size})">
      <circle class="halo" r="0.9"/>
      <circle class="dashes" r="0.9" pathLength="24"/>
    </g>
    :in_view => <path
      class="join-in-view"
      d={drawing.path_through([at - across, at + across])}
      stroke-width={0.2 * pie.width}
    />
  }
}

// It's where the piece has most room between its crossings, and its name is never upside down.
view Arrow(pie: Pie, strip: Size, piece: Piece, name: Str, size: F64) {
  curve = pie.weave.tangle.strips[strip]
  (from, to) = widest_gap_mm(piece.marks(), in_mm(piece.clear_from), in_mm(piece.spare_from()))
  along = along_strip(pie, strip, piece, (from + to) / 2.0)
  (at, heading) = (curve.at(along), curve.heading_at(along))
  half = 0.33 * F64(name.size)

  <g class="arrow" transform="translate({at.x} {at.y}) rotate({heading.degrees()})">
    <path
      d="M{-half - 0.15} -0.58H{half}l0.5 0.58 -0.5 0.58H{-half - 0.15}Z"
      transform="scale({size})"
    />
    <text font-size={size} transform="rotate({if heading.x < 0.0 { 180 } else { 0 }})">{name}</text>
  </g>
}
