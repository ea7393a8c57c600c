// What the finished stretches say: which lanes lost how much, and which legs they can tell apart.
import ./journey { Units }
import ./stretch { Recount, Stretch, are_neighbors }
import ./together {
  are_the_groups, has_both_or_neither, has_evidence, is_ascending, is_group, never_apart,
  share_short_sides,
}

// One carton's counts on a lane.
pub data Sample { entered: Units, lost: Int, recounts: List<Recount> }

fn Sample.of(stretch: Stretch) -> Sample {
  // If one leg had the carton all along, it doesn't matter when in its visit the units went.
  recounts: [Recount] = if stretch.legs.size > 1 { stretch.recounts } else { [] }
  Sample { entered: stretch.entered, lost: stretch.lost(), recounts }
}

pub fn Sample.missing_at(self, recount: Recount) -> Int { @entered - recount.units }

pub fn Sample.recounted_visits(self) -> List<Int> { @recounts.map(recount => recount.visit) }

pub fn Sample.share_lost(self) -> F64 { F64(@lost) / F64(@entered) }

// The carton never turned up, or was found empty.
pub fn Sample.has_vanished(self) -> Bool { @lost == @entered }

// All the stretches that went through the same legs in the same order.
pub data Lane { legs: List<Int>, samples: List<Sample> }

pub fn Lane.entered(self) -> Int { @samples.sum(sample => sample.entered) }
pub fn Lane.lost(self) -> Int { @samples.sum(sample => sample.lost) }

// A carton's path has a step for each of its lane's legs, and another for each recount by that leg.
pub fn Lane.path_of(self, sample: Sample) -> List<Int> {
  var path = copy @legs
  for recount in reverse sample.recounts { path.insert(recount.visit, @legs[recount.visit]) }
  path
}

// Each group is the ids of legs that always appear together, and most have just one. They're told
// apart by `counted_runs`, each of which is some visits with a count at both ends: a lane, or a
// side of a recount on which units went missing.
pub data Evidence { lanes: List<Lane>, counted_runs: List<List<Int>>, groups: List<List<Int>> }

pub fn Evidence.of(stretches: [Stretch]) -> Evidence {
  claim are_the_lanes(result.lanes, stretches)
  claim are_the_groups(result.groups, stretches)

  // The model divides each group by the counted runs, so those have to agree with the groups.
  claim every group in result.groups {
    every a in group {
      every lane in result.lanes {
        every b in lane.legs {
          group.has(b) == has_both_or_neither(result.counted_runs, a, b)
        }
      }
    }
  }

  lanes = lanes_of(stretches)
  legs = legs_on(lanes)
  runs = counted_runs_of(lanes, stretches)
  groups = groups_of(legs, runs)
  prove every leg: Int { groups.count(group => group.has(leg)) <= 1 } by {
    in_one_group_at_most(groups, leg)
  }

  Evidence { lanes, counted_runs: runs, groups }
}

fn counted_runs_of(lanes: [Lane], stretches: [Stretch]) -> List<List<Int>> {
  proved require are_the_lanes(lanes, stretches)
  claim every a: Int {
    every b: Int {
      has_both_or_neither(result, a, b) == never_apart(stretches, a, b)
    }
  }

  lanes.map(lane => lane.legs) + sides_of(stretches)
}

fn sides_of(stretches: [Stretch]) -> List<List<Int>> {
  claim every a: Int {
    every b: Int {
      has_both_or_neither(result, a, b)
        == every stretch in stretches { stretch.entered == 0 or share_short_sides(stretch, a, b) }
    }
  }

  sides =
    stretches.filter(stretch => stretch.entered > 0).flat_map(stretch => stretch.short_sides())
  prove every a: Int {
    every b: Int {
      has_both_or_neither(sides, a, b)
        == every stretch in stretches { stretch.entered == 0 or share_short_sides(stretch, a, b) }
    }
  }

  without_repeats(sides)
}

fn without_repeats(runs: [List<Int>]) -> List<List<Int>> {
  claim every a: Int {
    every b: Int {
      has_both_or_neither(result, a, b) == has_both_or_neither(runs, a, b)
    }
  }

  Set.of(runs).keys()
}

fn legs_on(lanes: [Lane]) -> List<Int> {
  claim is_ascending(result)
  claim every leg: Int {
    result.has(leg) == any lane in lanes { lane.legs.has(leg) }
  }

  var legs = Set<Int>()
  for at, lane in lanes {
    invariant every leg: Int {
      legs.has(leg) == any i in 0..at { lanes[i].legs.has(leg) }
    }

    legs.extend(lane.legs)
  }

  legs.keys().sorted()
}

// Whether the stretch is one of those that are pooled as the lane with these legs.
pub spec fn is_on_lane(stretch: Stretch, legs: [Int]) -> Bool {
  stretch.entered > 0 and stretch.legs.size > 0 and stretch.legs == legs
}

// The lanes are the routes that stretches with legs and units took.
pub spec fn are_the_lanes(lanes: [Lane], stretches: [Stretch]) -> Bool {
  lanes.all(lane => stretches.any(stretch => is_on_lane(stretch, lane.legs)))
    and every stretch in stretches {
      stretch.entered == 0
        or stretch.legs.size == 0
        or lanes.any(lane => is_on_lane(stretch, lane.legs))
    }
}

spec fn entered_on(stretches: [Stretch], legs: [Int]) -> Int {
  stretches.sum(each => if is_on_lane(each, legs) { each.entered } else { 0 })
}

spec fn lost_on(stretches: [Stretch], legs: [Int]) -> Int {
  stretches.sum(each => if is_on_lane(each, legs) { each.entered - each.left } else { 0 })
}

fn lanes_of(stretches: [Stretch]) -> List<Lane> {
  claim are_the_lanes(result, stretches)
  claim every j in 0..result.size {
    every i in 0..j { result[i].legs != result[j].legs }
  }

  // A lane has the units of its own stretches, and of no others.
  claim every lane in result {
    lane.samples.sum(sample => sample.entered) == entered_on(stretches, lane.legs)
      and lane.samples.sum(sample => sample.lost) == lost_on(stretches, lane.legs)
  }

  var samples = Map<List<Int>, List<Sample>>()
  for at, stretch in stretches {
    invariant every legs, _ in samples {
      any i in 0..at { is_on_lane(stretches[i], legs) }
    }

    invariant every i in 0..at {
      stretches[i].entered == 0 or stretches[i].legs.size == 0 or samples.has(stretches[i].legs)
    }

    invariant every legs: List<Int> {
      (samples.get(legs) else []).sum(sample => sample.entered) == entered_on(stretches[..at], legs)
    }

    invariant every legs: List<Int> {
      (samples.get(legs) else []).sum(sample => sample.lost) == lost_on(stretches[..at], legs)
    }

    // An empty carton can't lose anything, so it neither clears a leg nor tells two apart.
    if stretch.legs.is_empty() or stretch.entered == 0 { continue }

    samples.get_or_insert(stretch.legs, []).push(Sample.of(stretch))
  }

  samples.map((legs, each) => Lane { legs, samples: each })
}

spec fn are_disjoint(groups: [List<Int>]) -> Bool {
  every i, group in groups {
    every j in 0..i {
      every leg in group { not groups[j].has(leg) }
    }
  }
}

fn groups_of(legs: [Int], runs: [List<Int>]) -> List<List<Int>> {
  claim are_disjoint(result) and every leg in legs { result.any(group => group.has(leg)) }
  claim every group in result {
    group.size > 0 and every leg in group { legs.has(leg) }
  }

  claim if is_ascending(legs) {
    every group in result { is_ascending(group) }
  }

  claim every group in result {
    every a in group {
      every b in legs { group.has(b) == has_both_or_neither(runs, a, b) }
    }
  }

  var groups = List<List<Int>>()
  for leg in legs {
    if groups.any(group => group.has(leg)) { continue }
    groups.push(legs.filter(other => runs.all(run => run.has(leg) == run.has(other))))
  }

  groups
}

// ## Lemmas

// Neighbors on a lane are different legs, and were neighbors on a stretch.
pub proof fn handover_was_made(lanes: [Lane], stretches: [Stretch], before: [Int], after: [Int]) {
  require are_the_lanes(lanes, stretches), before.size > 0, after.size > 0
  require lanes.any(lane => lane.legs == before + after)
  claim before[before.size - 1] != after[0]
  claim stretches.any(stretch => are_neighbors(stretch.legs, before[before.size - 1], after[0]))
}

proof fn in_one_group_at_most(groups: [List<Int>], leg: Int) {
  require are_disjoint(groups)
  claim groups.count(group => group.has(leg)) <= 1
}
