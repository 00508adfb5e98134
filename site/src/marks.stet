// The numbered marks on a piece, one for each of its crossings.

// The part of a strip that overlaps another at a crossing.
pub data Mark { number: Int, is_over: Bool, from: F64, to: F64 }

// The longest stretch between two places that has none of the marks on it.
pub fn widest_gap(marks: [Mark], from: F64, to: F64) -> (F64, F64) {
  (starts, ends) = ([from] + marks.map(mark => mark.to), marks.map(mark => mark.from) + [to])
  gaps = List.filled_by(starts.size, i => (starts[i], ends[i]))
  gaps.max_by(gap => gap.1 - gap.0) else panic("there's one more gap than there are marks")
}

pub spec fn marked(marks: [Mark], number: Int, is_over: Bool) -> Int {
  marks.count(mark => mark.number == number and mark.is_over == is_over)
}
