// Breaks a piece into rows that fit the paper.
import ./marks { Mark }

// This fits between the margins of both A4 and Letter paper.
pub const longest_row = 170.0

// A long piece is printed in several rows, to be taped end to end.
pub data Row { from: F64, to: F64, marks: List<Mark> }

pub spec fn marks_in(rows: [Row]) -> [Mark] { rows.flat_map(row => row.marks) }

// The rows are about the same length, and none ends in the middle of a mark.
pub fn rows_of(marks: [Mark], length: F64) -> List<Row> {
  claim identical(marks_in(result), marks)

  var rows = List<Row>(), from = 0.0, done = 0
  while length - from > longest_row {
    invariant 0 <= done <= marks.size and identical(marks_in(rows), marks[..done])

    rows_left = ((length - from) / longest_row).ceil()
    aim = from + min((length - from) / rows_left + 15.0, longest_row)
    rest = marks[done..]
    fitting = rest.find_where(mark => mark.to > aim) else rest.size
    to = if rest.get(fitting) is some(next) { min(next.from, aim) } else { aim }
    rows.push(Row { from, to, marks: rest[..fitting].list() })
    (from, done) = (to, done + fitting)
  }

  rows.push(Row { from, to: length, marks: marks[done..].list() })
  rows
}
