// A strip that has been straightened out, and the rules for cutting it into pieces. Lengths here
// are in whole micrometers, so that they add up exactly.
import ./design { widest_mm }

pub type Micrometers = Int

pub const millimeter = 1000
pub const centimeter = 10_000
pub const crust_spare = 10 * millimeter

pub fn in_mm(length: Micrometers) -> F64 { F64(length) / F64(millimeter) }

// The stretch of a strip that's over or under another at a crossing.
pub data Overlap { from: Int, middle: Int, to: Int, is_under: Bool } where from < middle < to

pub fn Overlap.moved(self, by: Int) -> Overlap {
  Overlap { from: @from + by, middle: @middle + by, to: @to + by, is_under: @is_under }
}

pub data FlatStrip { length: Int, is_loop: Bool, join_spare: Int, overlaps: List<Overlap> }
  where length > 0
    and 0 < join_spare <= widest_mm * millimeter / 2
    and overlaps.all(overlap => 0 <= overlap.from and overlap.to <= length)
    and follow_each_other(overlaps)

fn follow_each_other(overlaps: [Overlap]) -> Bool {
  claim result == every i, later in overlaps {
    every earlier in overlaps[..i] { earlier.to <= later.from }
  }

  for i in 1..overlaps.size {
    if overlaps[i].from < overlaps[i - 1].to { return false }
  }

  true
}

// What the end of a piece meets.
pub type End = crust | hidden | in_view

// A strip's cuts are where its pieces begin and end, in order. A loop may be opened anywhere, so
// its cuts run on into a second lap, and the last is the same join as the first.
pub spec fn FlatStrip.is_cut_by(self, cuts: [Int], limit: Int) -> Bool {
  cuts.size >= 2
    and @can_open_at(cuts[0])
    and cuts[cuts.size - 1] == cuts[0] + @length
    and @are_pieces(cuts, limit)
}

pub spec fn FlatStrip.can_open_at(self, at: Int) -> Bool {
  if @is_loop { 0 <= at < @length and @can_end_at(at) } else { at == 0 }
}

pub spec fn FlatStrip.are_pieces(self, cuts: [Int], limit: Int) -> Bool {
  every i in 1..cuts.size { @is_piece(cuts[i - 1], cuts[i], limit) }
}

pub spec fn FlatStrip.is_piece(self, from: Int, to: Int, limit: Int) -> Bool {
  from < to and @can_end_at(to) and to - from + @spare_for(from) + @spare_for(to) <= limit
}

pub spec fn FlatStrip.joins_in_view(self, cuts: [Int]) -> Int { cuts[1..].count(at => @shows(at)) }

pub spec fn FlatStrip.shows(self, at: Int) -> Bool { not @is_crust(at) and not @is_hidden(at) }

pub spec fn FlatStrip.can_end_at(self, at: Int) -> Bool { @is_hidden(at) or @is_clear(at) }

pub spec fn FlatStrip.is_crust(self, at: Int) -> Bool {
  not @is_loop and (at == 0 or at == @length)
}

pub spec fn FlatStrip.is_hidden(self, at: Int) -> Bool {
  any overlap in @overlaps { overlap.is_under and overlap.middle == @in_first_lap(at) }
}

pub spec fn FlatStrip.is_clear(self, at: Int) -> Bool {
  every overlap in @overlaps { not (overlap.from < @in_first_lap(at) < overlap.to) }
}

pub spec fn FlatStrip.in_first_lap(self, at: Int) -> Int {
  if at < @length { at } else { at - @length }
}

pub spec fn FlatStrip.spare_for(self, at: Int) -> Int {
  if @is_crust(at) { crust_spare } else { @join_spare }
}

pub fn FlatStrip.end_at(self, at: Int) -> End {
  claim (result == :crust) == @is_crust(at) and (result == :hidden) == @is_hidden(at)

  if not @is_loop and (at == 0 or at == @length) { return :crust }
  if @last_hidden(at) == at { :hidden } else { :in_view }
}

pub fn FlatStrip.spare_at(self, at: Int) -> Int {
  claim result == @spare_for(at)

  if not @is_loop and (at == 0 or at == @length) { crust_spare } else { @join_spare }
}

pub fn FlatStrip.piece_length(self, from: Int, to: Int) -> Int {
  to - from + @spare_at(from) + @spare_at(to)
}

// The last place where a join would be hidden, up to and including `at`.
pub fn FlatStrip.last_hidden(self, at: Int) -> Int? {
  claim if result is some(found) { found <= at and @is_hidden(found) }
  claim every other: Int {
    if other <= at and @is_hidden(other) { result is some(found) and other <= found }
  }

  if at >= @length and @last_under(at - @length) is some(middle) { return middle + @length }
  @last_under(at)
}

fn FlatStrip.last_under(self, at: Int) -> Int? {
  passed = @overlaps.partition_point(overlap => overlap.middle <= at)
  @overlaps[..passed].last_where(overlap => overlap.is_under)?.middle
}

// The nearest places on each side of `at` that aren't inside an overlap. If it isn't, both are
// `at`.
pub fn FlatStrip.clear_around(self, at: Int) -> (Int, Int) {
  claim result.0 <= at <= result.1 and @is_clear(result.0) and @is_clear(result.1)
  claim every other: Int {
    if @is_clear(other) { not (result.0 < other < result.1) }
  }

  lap = if at < @length { 0 } else { @length }
  next = @overlaps.get(@overlaps.partition_point(overlap => overlap.to <= at - lap))
  if next is some(overlap) and overlap.from < at - lap {
    (overlap.from + lap, overlap.to + lap)
  } else {
    (at, at)
  }
}
