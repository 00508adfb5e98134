// The numbered marks on a piece, one for each of its crossings.
import ./flat { Micrometers, in_mm }

// The part of a strip that overlaps another at a crossing, measured from its piece's tip.
pub data Mark { number: Int, is_over: Bool, from: Micrometers, to: Micrometers }

pub fn Mark.from_mm(self) -> F64 { in_mm(@from) }
pub fn Mark.to_mm(self) -> F64 { in_mm(@to) }
pub fn Mark.middle_mm(self) -> F64 { (@from_mm() + @to_mm()) / 2.0 }

// The longest stretch between two places that has none of the marks on it.
pub fn widest_gap_mm(marks: [Mark], from_mm: F64, to_mm: F64) -> (F64, F64) {
  starts = [from_mm] + marks.map(mark => mark.to_mm())
  ends = marks.map(mark => mark.from_mm()) + [to_mm]
  gaps = List.filled_by(starts.size, i => (starts[i], ends[i]))
  gaps.max_by(gap => gap.1 - gap.0) else panic("there's one more gap than there are marks")
}

pub spec fn marked(marks: [Mark], number: Int, is_over: Bool) -> Int {
  marks.count(mark => mark.number == number and mark.is_over == is_over)
}
