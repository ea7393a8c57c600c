// What it means for legs to always appear together. These terms are only for claims, and are about
// the stretches between counts as they were recorded, before any pooling.
import ./stretch { Stretch }

// Whether the leg has had a carton with something in it.
pub spec fn has_evidence(stretches: [Stretch], leg: Int) -> Bool {
  any stretch in stretches { stretch.entered > 0 and stretch.legs.has(leg) }
}

// Whether every carton with something in it went through both legs or neither, and no recount has
// placed a loss with just one of them.
pub spec fn never_apart(stretches: [Stretch], a: Int, b: Int) -> Bool {
  every stretch in stretches {
    stretch.entered == 0
      or (stretch.legs.has(a) == stretch.legs.has(b) and share_short_sides(stretch, a, b))
  }
}

// Whether each side of a recount on which units went missing has both legs or neither. The leg that
// counted is on both sides.
pub spec fn share_short_sides(stretch: Stretch, a: Int, b: Int) -> Bool {
  every recount in stretch.recounts {
    (before, after) = (stretch.legs[..recount.visit + 1], stretch.legs[recount.visit..])
    (recount.units >= stretch.entered or before.has(a) == before.has(b))
      and (recount.units <= stretch.left or after.has(a) == after.has(b))
  }
}

pub spec fn has_both_or_neither(routes: [List<Int>], a: Int, b: Int) -> Bool {
  every route in routes { route.has(a) == route.has(b) }
}

// A group has, once each, the legs that are never apart from any one of its own.
pub spec fn is_group(legs: [Int], stretches: [Stretch]) -> Bool {
  legs.size > 0 and is_ascending(legs) and every a in legs {
    every b: Int { legs.has(b) == never_apart(stretches, a, b) }
  }
}

pub spec fn is_ascending(legs: [Int]) -> Bool {
  every j in 0..legs.size {
    every i in 0..j { legs[i] < legs[j] }
  }
}

// Each leg with evidence is in exactly one group, and no other leg is in any.
pub spec fn are_the_groups(groups: [List<Int>], stretches: [Stretch]) -> Bool {
  groups.all(group => is_group(group, stretches)) and every leg: Int {
    groups.count(group => group.has(leg)) == if has_evidence(stretches, leg) { 1 } else { 0 }
  }
}

pub proof fn groups_have_both(groups: [List<Int>], stretches: [Stretch], a: Int, b: Int) {
  require are_the_groups(groups, stretches), never_apart(stretches, a, b)
  claim every group in groups { group.has(a) == group.has(b) }
}
