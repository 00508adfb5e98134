// Straightens each strip into a cutting template, with a numbered mark at each of its crossings.
// Lengths here are in millimeters.
import ./crowding { overlap_reach }
import ./pie { Pie }
import ./tangle { Route, Strand, visits }
import ./weave { Weave }

// This fits between the margins of both A4 and Letter paper.
pub const longest_row = 170.0

// The part of a strip that overlaps another at a crossing.
pub data Mark { number: Int, is_over: Bool, from: F64, to: F64 }

// A long strip is printed in several rows, to be taped end to end.
pub data Row { from: F64, to: F64, marks: List<Mark> }

pub data Template { strip: Size, is_loop: Bool, length: F64, rows: List<Row> }

spec fn marks_in(rows: [Row]) -> [Mark] { rows.flat_map(row => row.marks) }

spec fn marked(marks: [Mark], number: Int, is_over: Bool) -> Int {
  marks.count(mark => mark.number == number and mark.is_over == is_over)
}

spec fn appearances(templates: [Template], number: Int, is_over: Bool) -> Int {
  templates.sum(template => marked(marks_in(template.rows), number, is_over))
}

// The marks are those of the strands, in the same order, and say what the weave says.
spec fn follows(marks: [Mark], strands: [Strand], weave: Weave) -> Bool {
  marks.size == strands.size and every i, strand in strands {
    strand.crossing < weave.first_on_top.size
      and marks[i].number == strand.crossing + 1
      and marks[i].is_over == weave.is_over(strand)
  }
}

// Read along a template, and on round the seam of a loop, "over" and "under" take turns, except
// between a flipped crossing and one that isn't.
spec fn alternates(marks: [Mark], is_loop: Bool, flipped: [Bool]) -> Bool {
  (every i in 1..marks.size { take_turns(marks[i - 1], marks[i], flipped) })
    and (if is_loop and marks.size > 0 { take_turns(marks[marks.size - 1], marks[0], flipped) })
}

spec fn take_turns(a: Mark, b: Mark, flipped: [Bool]) -> Bool {
  1 <= a.number <= flipped.size
    and 1 <= b.number <= flipped.size
    and (a.is_over != b.is_over) == (flipped[a.number - 1] == flipped[b.number - 1])
}

pub fn templates_of(pie: Pie) -> List<Template> {
  // Each crossing's number appears exactly twice, once as over and once as under.
  claim every number in 1..=pie.crossings().size {
    appearances(result, number, true) == 1 and appearances(result, number, false) == 1
  }

  claim result.size == pie.strip_count()
  claim every i, template in result {
    follows(marks_in(template.rows), pie.weave.tangle.routes[i].strands, pie.weave)
  }

  claim every i, template in result {
    template.strip == i and template.is_loop == pie.weave.tangle.strips[i].is_loop
  }

  claim every template in result {
    alternates(marks_in(template.rows), template.is_loop, pie.weave.flipped)
  }

  templates = List.filled_by(pie.strip_count(), strip => template_of(pie, strip))
  prove every number in 1..=pie.crossings().size {
    appearances(templates, number, true) == 1 and appearances(templates, number, false) == 1
  } by {
    top = pie.weave.top(number - 1)
    appears_once_a_visit(templates, pie.weave.tangle.routes, pie.weave, top)
    appears_once_a_visit(templates, pie.weave.tangle.routes, pie.weave, top.other())
  }

  templates
}

fn template_of(pie: Pie, strip: Size) -> Template {
  claim follows(marks_in(result.rows), pie.weave.tangle.routes[strip].strands, pie.weave)
  claim result.strip == strip and result.is_loop == pie.weave.tangle.strips[strip].is_loop
  claim alternates(marks_in(result.rows), result.is_loop, pie.weave.flipped)

  route = pie.weave.tangle.routes[strip]
  start = start_of(pie, strip)
  length = length_of(pie, strip)
  marks = route.strands.map(strand => {
    (from, to) = overlap_at(pie, strand)
    Mark {
      number: strand.crossing + 1,
      is_over: pie.weave.is_over(strand),
      from: max((from - start) / pie.design.units_per_mm(), 0.0),
      to: min((to - start) / pie.design.units_per_mm(), length),
    }
  })

  Template { strip, is_loop: route.is_loop, length, rows: rows_of(marks, length) }
}

pub fn length_of(pie: Pie, strip: Size) -> F64 {
  pie.weave.tangle.strips[strip].length() / pie.design.units_per_mm()
}

// From where to where along its strip a strand overlaps the other, in the pie's units.
pub fn overlap_at(pie: Pie, strand: Strand) -> (F64, F64) {
  along = pie.weave.tangle.place(strand).along
  reach = overlap_reach(pie.crossings()[strand.crossing], pie.width)
  (along - reach, along + reach)
}

// How far along a strip its template starts, in the pie's units. A loop is opened midway between
// two crossings, so that its seam doesn't cut a mark in two.
pub fn start_of(pie: Pie, strip: Size) -> F64 {
  route = pie.weave.tangle.routes[strip]
  if not route.is_loop or route.strands.is_empty() { return 0.0 }

  (first_begins, _) = overlap_at(pie, route.strands[0])
  (_, last_ends) = overlap_at(pie, route.strands[route.strands.size - 1])
  (last_ends - pie.weave.tangle.strips[strip].length() + first_begins) / 2.0
}

// Breaks a strip into rows of about the same length, and never in the middle of a mark.
fn rows_of(marks: [Mark], length: F64) -> List<Row> {
  claim identical(marks_in(result), marks)

  var rows = List<Row>(), from = 0.0, done = 0
  while length - from > longest_row {
    invariant 0 <= done <= marks.size and identical(marks_in(rows), marks[..done])

    rows_left = ((length - from) / longest_row).ceil()
    aim = from + min((length - from) / rows_left + 15.0, longest_row)
    rest = marks[done..]
    fitting = rest.find_where(mark => mark.to > aim) else rest.size
    to = if rest.get(fitting) is some(next) { min(next.from, aim) } else { aim }
    rows.push(Row { from, to, marks: rest[..fitting].list() })
    (from, done) = (to, done + fitting)
  }

  rows.push(Row { from, to: length, marks: marks[done..].list() })
  rows
}

proof fn appears_once_a_visit(
  templates: [Template],
  routes: [Route],
  weave: Weave,
  strand: Strand,
) {
  require strand.crossing < weave.first_on_top.size and templates.size == routes.size
  require every i, template in templates {
    follows(marks_in(template.rows), routes[i].strands, weave)
  }

  claim appearances(templates, strand.crossing + 1, weave.is_over(strand)) == visits(routes, strand)

  if templates.size > 0 {
    appears_once_a_visit(templates[1..], routes[1..], weave, strand)
  }
}
