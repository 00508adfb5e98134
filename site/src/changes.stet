// The changes that a baker can make to a design, and what comes of them.
import ./design { Design, DishCm, Line, WidthMm, most_lines }
import ./pie { Pie }

pub type Change =
  | add(Line)
  | erase(Line)
  | start_from(List<Line>)
  | set_width(WidthMm)
  | set_dish(DishCm)
  | open(Design)

// Returns none if there's no room for the result.
pub fn pie_after(pie: Pie, change: Change) -> Pie? {
  claim if result is some(after) { is_as_asked(pie.design, change, after.design) }

  // A change carries the baker's flips over, and makes none of its own.
  claim if result is some(after) {
    match change {
      :start_from(_) => not after.weave.flipped.has(true)
      :open(other) => after.has_the_flips_of(other)
      else => after.has_carried_flips(pie) and after.has_flips_only_from(pie)
    }
  }

  var design = copy pie.design
  match change {
    :add(line) => {
      if design.lines.size == most_lines { return none }
      design.lines.push(line)
    }
    :erase(line) => if design.lines.find_last(line) is some(i) { design.lines.remove(i) }
    :start_from(lines) => return Pie.of(Design { ..design.unflipped(), lines })
    :set_width(mm) => design.width_mm = mm
    :set_dish(cm) => design.dish_cm = cm
    :open(other) => return Pie.of(other)
  }

  pie.changed_to(design)
}

spec fn is_as_asked(before: Design, change: Change, after: Design) -> Bool {
  keeps_sizes = after.width_mm == before.width_mm
    and after.dish_cm == before.dish_cm
    and after.longest_piece_cm == before.longest_piece_cm
  match change {
    :add(line) => keeps_sizes and after.lines == before.lines + [line]
    :erase(line) => keeps_sizes
      and if before.lines.has(line) {
        any i, erased in before.lines { erased == line and after.lines == before.lines.without(i) }
      } else {
        after.lines == before.lines
      }
    :start_from(lines) => keeps_sizes and after.lines == lines
    :set_width(mm) => after.is_drawn_like(Design { ..before, width_mm: mm })
    :set_dish(cm) => after.is_drawn_like(Design { ..before, dish_cm: cm })
    :open(other) => after.is_drawn_like(other)
  }
}

pub fn Change.refusal(self) -> Str {
  match self {
    :add(_) => "There's no room to weave that line in. Try fewer copies, or erase something first."
    :erase(_) => "The other strips wouldn't settle without that one, so it's been left."
    :start_from(_) | :open(_) => "There's no room for that design."
    :set_width(_) => "The strips wouldn't settle at that width."
    :set_dish(_) => "There's no room for this design in that dish."
  }
}
