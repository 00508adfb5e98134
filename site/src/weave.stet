// Settles which strand goes on top at each crossing.
import ./parity { Rule, Solution }
import ./tangle { Route, Strand, Tangle }

pub type Weave {
  pub readonly tangle: Tangle,
  // For each crossing, whether its first strand is the one on top.
  pub readonly first_on_top: List<Bool>,
  // For each crossing, whether the baker has turned it over by hand.
  pub readonly flipped: List<Bool>,
  // For each crossing, its group. Those of strips that are woven together make one group.
  pub readonly groups: List<Size>,
}
  claim @first_on_top.size == @flipped.size == @groups.size == @tangle.crossings.size
  claim stay_in_their_groups(@groups, @tangle.routes)
  // Along every strip, over and under alternate, except between a flipped crossing and one that
  // isn't.
  claim every route in @tangle.routes {
    every i in 0..route.step_count() {
      changes_level(@first_on_top, route.step(i))
        == (@flipped[route.step(i).0.crossing] == @flipped[route.step(i).1.crossing])
    }
  }

spec fn changes_level(first_on_top: [Bool], step: (Strand, Strand)) -> Bool {
  (a, b) = step
  (first_on_top[a.crossing] == a.is_first) != (first_on_top[b.crossing] == b.is_first)
}

spec fn stay_in_their_groups(groups: [Size], routes: [Route]) -> Bool {
  every route in routes {
    every i in 0..route.step_count() {
      groups[route.step(i).0.crossing] == groups[route.step(i).1.crossing]
    }
  }
}

spec fn alternates(first_on_top: [Bool], routes: [Route]) -> Bool {
  every route in routes {
    every i in 0..route.step_count() { changes_level(first_on_top, route.step(i)) }
  }
}

// Returns none only if there's no way at all to alternate. That can't happen when every strip is a
// loop or ends at the crust: the holes between such strips can be colored like a checkerboard, and
// a strand can then go over whenever it arrives with a dark hole on its left.
pub fn Weave.settle(take tangle: Tangle) -> Weave? {
  claim if result is some(weave) {
    identical(weave.tangle, old tangle) and not weave.flipped.has(true)
  }

  claim if result is none {
    every tops: List<Bool> {
      if tops.size == (old tangle).crossings.size { not alternates(tops, (old tangle).routes) }
    }
  }

  count = tangle.crossings.size
  Solution { values, groups } = try parity.solve(count, rules_of(tangle))
  Weave { tangle, first_on_top: values, flipped: List.filled(count, false), groups }
}

fn rules_of(tangle: Tangle) -> List<Rule> {
  claim every rule in result {
    rule.a < tangle.crossings.size and rule.b < tangle.crossings.size
  }

  claim every tops: List<Bool> {
    if tops.size == tangle.crossings.size {
      parity.obeys(tops, result) == alternates(tops, tangle.routes)
    }
  }

  claim every route in tangle.routes {
    every i in 0..route.step_count() { result.has(rule_for(route.step(i))) }
  }

  var rules = List<Rule>()
  for route in tangle.routes {
    rules.append(List.filled_by(route.step_count(), i => rule_for(route.step(i))))
  }

  rules
}

fn rule_for(step: (Strand, Strand)) -> Rule {
  (a, b) = step
  Rule { a: a.crossing, b: b.crossing, differ: a.is_first == b.is_first }
}

pub fn Weave.is_over(self, strand: Strand) -> Bool {
  claim result == (strand == @top(strand.crossing))

  @first_on_top[strand.crossing] == strand.is_first
}

pub fn Weave.top(self, crossing: Size) -> Strand {
  Strand { crossing, is_first: @first_on_top[crossing] }
}

// Turns one crossing over, or back again, and leaves all the others as they are.
pub fn Weave.flip(edit self, crossing: Size) {
  require crossing < @flipped.size
  claim identical(@tangle, old @tangle)
  claim every i in 0..@flipped.size {
    (@first_on_top[i] != (old @first_on_top)[i]) == (i == crossing)
      and (@flipped[i] != (old @flipped)[i]) == (i == crossing)
  }

  @first_on_top[crossing] = not @first_on_top[crossing]
  @flipped[crossing] = not @flipped[crossing]
}

// A group can alternate in two ways. This changes the crossing's whole group to the other way.
pub fn Weave.invert(edit self, crossing: Size) {
  require crossing < @flipped.size
  claim identical(@tangle, old @tangle) and identical(@flipped, old @flipped)
  claim every i in 0..@flipped.size {
    (@first_on_top[i] != (old @first_on_top)[i]) == ((old @groups)[i] == (old @groups)[crossing])
  }

  @first_on_top =
    List.filled_by(@groups.size, i => @first_on_top[i] != (@groups[i] == @groups[crossing]))
}
