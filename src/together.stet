// What it means for legs to always appear together. These terms are only for claims, and are about
// the stretches between counts as they were recorded, before any pooling.
import ./journey { Journey, legs_after_counts }
import ./stretch { Recount, Stretch, every_count_cuts, has_no_recount, stretches_on }

// Whether the leg has had a carton with something in it.
pub spec fn has_evidence(stretches: [Stretch], leg: Int) -> Bool {
  any stretch in stretches { stretch.entered > 0 and stretch.legs.has(leg) }
}

// Whether every carton with something in it went through both legs or neither, and no recount has
// placed a loss with just one of them.
pub spec fn never_apart(stretches: [Stretch], a: Int, b: Int) -> Bool {
  every stretch in stretches {
    stretch.entered == 0
      or (stretch.legs.has(a) == stretch.legs.has(b) and share_short_sides(stretch, a, b))
  }
}

pub spec fn share_short_sides(stretch: Stretch, a: Int, b: Int) -> Bool {
  every recount in stretch.recounts { are_on_same_sides(stretch, recount, a, b) }
}

// Whether each side of the recount on which units went missing has both legs or neither. The leg
// that counted is on both sides.
pub spec fn are_on_same_sides(stretch: Stretch, recount: Recount, a: Int, b: Int) -> Bool {
  (before, after) = (stretch.legs[..recount.visit + 1], stretch.legs[recount.visit..])
  (recount.units >= stretch.entered or before.has(a) == before.has(b))
    and (recount.units <= stretch.left or after.has(a) == after.has(b))
}

pub spec fn has_both_or_neither(runs: [List<Int>], a: Int, b: Int) -> Bool {
  every run in runs { run.has(a) == run.has(b) }
}

// A group has, once each, the legs that are never apart from any one of its own.
pub spec fn is_group(legs: [Int], stretches: [Stretch]) -> Bool {
  legs.size > 0 and is_ascending(legs) and every a in legs {
    every b: Int { legs.has(b) == never_apart(stretches, a, b) }
  }
}

pub spec fn is_ascending(legs: [Int]) -> Bool {
  every j in 0..legs.size {
    every i in 0..j { legs[i] < legs[j] }
  }
}

// Each leg with evidence is in exactly one group, and no other leg is in any.
pub spec fn are_the_groups(groups: [List<Int>], stretches: [Stretch]) -> Bool {
  groups.all(group => is_group(group, stretches)) and every leg: Int {
    groups.count(group => group.has(leg)) == if has_evidence(stretches, leg) { 1 } else { 0 }
  }
}

pub proof fn groups_have_both(groups: [List<Int>], stretches: [Stretch], a: Int, b: Int) {
  require are_the_groups(groups, stretches), never_apart(stretches, a, b)
  claim every group in groups { group.has(a) == group.has(b) }
}

pub proof fn parts_keep_them_together(trip: Journey, a: Int, b: Int) {
  require has_no_recount(trip.stops)
  require every counts in 0..=trip.stops.size {
    legs_after_counts(trip.stops, counts).has(a) == legs_after_counts(trip.stops, counts).has(b)
  }

  claim if stretches_on(trip) returns stretches { never_apart(stretches, a, b) }

  if stretches_on(trip) returns stretches {
    prove every i, each in stretches {
      each.legs.has(a) == each.legs.has(b) and each.recounts.is_empty()
    } by {
      every_count_cuts(trip.stops, i)
    }
  }
}
