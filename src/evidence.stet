// What the finished stretches say: which lanes lost how much, and which legs they can tell apart.
import ./journey { Stretch, Units }

pub data Sample { entered: Units, lost: Int }

// All the stretches that went through the same legs in the same order.
pub data Lane { legs: List<Int>, samples: List<Sample> }

pub fn Lane.entered(self) -> Int { @samples.sum(sample => sample.entered) }
pub fn Lane.lost(self) -> Int { @samples.sum(sample => sample.lost) }

// Each group is the ids of legs that always appear together, and most have just one.
pub data Evidence { lanes: List<Lane>, groups: List<List<Int>> }

pub fn Evidence.of(stretches: [Stretch]) -> Evidence {
  // Every leg is in exactly one group.
  claim are_disjoint(result.groups)
  claim every lane in result.lanes {
    every leg in lane.legs { result.groups.any(group => group.has(leg)) }
  }

  // A group has all the legs that always appear with any one of its own, and no others.
  claim every group in result.groups {
    every a in group {
      every lane in result.lanes {
        every b in lane.legs { group.has(b) == always_together(result.lanes, a, b) }
      }
    }
  }

  lanes = lanes_of(stretches)
  var legs = Set<Int>()
  for lane in lanes { legs.extend(lane.legs) }
  groups = groups_of(legs.keys().sorted(), lanes)
  Evidence { lanes, groups }
}

fn lanes_of(stretches: [Stretch]) -> List<Lane> {
  var samples = Map<List<Int>, List<Sample>>()
  for stretch in stretches {
    // An empty carton can't lose anything, so it neither clears a leg nor tells two apart.
    if stretch.legs.is_empty() or stretch.entered == 0 { continue }

    // A leg that recorded custody twice in a row still only had the carton once.
    var legs = copy stretch.legs
    legs.dedup()
    samples.get_or_insert(legs, []).push(Sample { entered: stretch.entered, lost: stretch.lost() })
  }

  samples.map((legs, each) => Lane { legs, samples: each })
}

pub spec fn always_together(lanes: [Lane], a: Int, b: Int) -> Bool {
  every lane in lanes { lane.legs.has(a) == lane.legs.has(b) }
}

pub spec fn are_disjoint(groups: [List<Int>]) -> Bool {
  every i, group in groups {
    every j in 0..i {
      every leg in group { not groups[j].has(leg) }
    }
  }
}

fn groups_of(legs: [Int], lanes: [Lane]) -> List<List<Int>> {
  claim are_disjoint(result) and every leg in legs { result.any(group => group.has(leg)) }
  claim every group in result {
    every a in group {
      every b in legs { group.has(b) == always_together(lanes, a, b) }
    }
  }

  var groups = List<List<Int>>()
  for leg in legs {
    if groups.any(group => group.has(leg)) { continue }
    groups.push(legs.filter(other => lanes.all(lane => lane.legs.has(leg) == lane.legs.has(other))))
  }

  groups
}
