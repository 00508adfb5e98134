// What there is to cut, and the sheet of pastry that it can be cut from.
import ./design { WidthMm }
import ./flat { centimeter }
import ./pieces { Piece }

pub data Summary { pieces: Int, joins_in_view: Int, long_cm: Int, wide_cm: Int }

pub fn Summary.of(pieces: [Piece], width_mm: WidthMm) -> Summary {
  claim result.pieces == pieces.size

  // Every piece fits along the sheet, and they all fit side by side.
  claim every piece in pieces { piece.length() <= result.long_cm * centimeter }
  claim 0 <= result.wide_cm * 10 - pieces.size * width_mm < 10

  longest = pieces.map(piece => piece.length()).max() else 0
  Summary {
    pieces: pieces.size,
    joins_in_view: pieces.count(piece => piece.end.meets == :in_view),
    long_cm: longest.ceil_div(centimeter),
    wide_cm: (pieces.size * width_mm).ceil_div(10),
  }
}
