// Breaks a piece into rows that fit the paper.
import ./marks { Mark }

// This fits between the margins of both A4 and Letter paper.
pub const longest_row_mm = 170.0

// A row may run this far past its even share, because it's then cut back to the start of any mark
// that it would end in. Otherwise what's cut back would all be left to the last row.
const slack_mm = 15.0

// A long piece is printed in several rows, to be taped end to end. Like its marks, they're measured
// from the piece's tip.
pub data Row { from_mm: F64, to_mm: F64, marks: List<Mark> }

pub fn Row.length_mm(self) -> F64 { @to_mm - @from_mm }

pub spec fn marks_in(rows: [Row]) -> [Mark] { rows.flat_map(row => row.marks) }

// The rows are about the same length, and none ends in the middle of a mark.
pub fn rows_of(marks: [Mark], length_mm: F64) -> List<Row> {
  claim identical(marks_in(result), marks)

  var rows = List<Row>(), from = 0.0, done = 0
  while length_mm - from > longest_row_mm {
    invariant 0 <= done <= marks.size and identical(marks_in(rows), marks[..done])

    rows_left = ((length_mm - from) / longest_row_mm).ceil()
    aim = from + min((length_mm - from) / rows_left + slack_mm, longest_row_mm)
    rest = marks[done..]
    fitting = rest.find_where(mark => mark.to_mm() > aim) else rest.size
    to = if rest.get(fitting) is some(next) { min(next.from_mm(), aim) } else { aim }
    rows.push(Row { from_mm: from, to_mm: to, marks: rest[..fitting].list() })
    (from, done) = (to, done + fitting)
  }

  rows.push(Row { from_mm: from, to_mm: length_mm, marks: marks[done..].list() })
  rows
}
