// Solves puzzles in which each unknown is true or false, and each rule says that two of them are
// the same or differ. Settling a weave is such a puzzle.

pub data Rule { a: Size, b: Size, differ: Bool }

pub spec fn obeys(answer: [Bool], rules: [Rule]) -> Bool {
  every rule in rules { (answer[rule.a] != answer[rule.b]) == rule.differ }
}

// Unknowns that the rules so far have tied together share a group.
data Unknown { group: Size, value: Bool }

// All the values in a group can be inverted together, and the rules are still obeyed.
pub data Solution { values: List<Bool>, groups: List<Size> }

// Gives a value to each of `count` unknowns, or returns none if the rules contradict each other.
pub fn solve(count: Size, rules: [Rule]) -> Solution? {
  proved require every rule in rules { rule.a < count and rule.b < count }
  claim if result is some(found) {
    found.values.size == found.groups.size == count
      and obeys(found.values, rules)
      and every rule in rules { found.groups[rule.a] == found.groups[rule.b] }
  }

  claim if result is none {
    every answer: List<Bool> {
      if answer.size == count { not obeys(answer, rules) }
    }
  }

  var unknowns = List.filled_by(count, i => Unknown { group: i, value: true })
  for done, rule in rules {
    invariant unknowns.size == count
    invariant every kept in rules[..done] {
      unknowns[kept.a].group == unknowns[kept.b].group
        and (unknowns[kept.a].value != unknowns[kept.b].value) == kept.differ
    }

    invariant every answer: List<Bool> {
      if answer.size == count and obeys(answer, rules) { agrees_within_groups(answer, unknowns) }
    }

    (a, b) = (unknowns[rule.a], unknowns[rule.b])
    is_broken = (a.value != b.value) != rule.differ
    if a.group != b.group {
      unknowns = merged(unknowns, b.group, a.group, is_broken)
    } else if is_broken {
      return none
    }
  }

  Solution {
    values: unknowns.map(unknown => unknown.value),
    groups: unknowns.map(unknown => unknown.group),
  }
}

// Inverting a whole group keeps every rule inside it.
fn merged(unknowns: [Unknown], from: Size, into: Size, inverts: Bool) -> List<Unknown> {
  unknowns.map(unknown => {
    if unknown.group != from { return unknown }
    Unknown { group: into, value: unknown.value != inverts }
  })
}

// Within a group, the answer has either all of the group's values or all of their opposites.
spec fn agrees_within_groups(answer: [Bool], unknowns: [Unknown]) -> Bool {
  every i, a in unknowns {
    every j, b in unknowns {
      if a.group == b.group { (answer[i] == answer[j]) == (a.value == b.value) }
    }
  }
}
