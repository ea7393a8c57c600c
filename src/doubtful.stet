// A second way to read the same records, for the cartons that a plain reading makes too much of.
// The counts can't say which reading is right, so a range has to cover both.
import ./evidence { Evidence, Lane, Sample }
import ./fit
import ./scatter

// Returns none if no carton is in doubt.
pub fn reread(evidence: Evidence) -> Evidence? {
  var second = copy evidence

  // What was taken from a carton before it vanished mustn't be needed to convict a leg.
  for edit lane in second.lanes {
    for edit sample in lane.samples {
      sample.is_gutted = sample.has_vanished() and sample.recounts.any(each => each.missing > 0)
    }
  }

  // One gutted carton can hide a smaller one.
  while mark_gutted(edit second) {}
  second.gone_by = shared_out(evidence.lanes)
  if second == evidence { none } else { second }
}

data Cartons { all: Int = 0, vanished: Int = 0 }

// A carton that's gone gets no more scans, so it may have been on any path that starts like its
// own. This shares such cartons among those paths, by how many others took each. They still can't
// have been lost after their records ended.
fn shared_out(lanes: [Lane]) -> Map<List<Int>, List<F64>> {
  on_path = by_last_loss(lanes)

  // For each of those paths, how many cartons took the same steps and went on to a longer one.
  var went_on = Map<List<Int>, Int>()
  for path, cartons in on_path {
    for steps in 1..path.size {
      if on_path.has(path[..steps]) { went_on.get_or_insert(path[..steps], 0) += cartons.all }
    }
  }

  var gone_by = Map<List<Int>, List<F64>>()
  if went_on.is_empty() { return gone_by }
  for path, own in on_path {
    var gone = List.filled(path.size, 0.0), cartons = F64(own.all - own.vanished)
    if not went_on.has(path) {
      (gone[path.size - 1], cartons) = (F64(own.vanished), F64(own.all))
    }

    for steps in reverse 1..=path.size {
      further = went_on.get(path[..steps]) else continue
      ended = on_path.get(path[..steps]) else panic("a carton vanished there")
      gone[steps - 1] = cartons * F64(ended.vanished) / F64(further + ended.all - ended.vanished)
      cartons += gone[steps - 1]
    }

    gone_by[path] = gone
  }

  gone_by
}

// The paths on which cartons vanished. Each also has the cartons that went on from it to where none
// did, since their share would be lost on just the same legs.
fn by_last_loss(lanes: [Lane]) -> Map<List<Int>, Cartons> {
  var on_path = Map<List<Int>, Cartons>()
  for lane in lanes {
    for sample in lane.samples {
      if sample.has_vanished() {
        on_path.get_or_insert(lane.path_of(sample), Cartons {}).vanished += 1
      }
    }
  }

  for lane in lanes {
    for sample in lane.samples {
      path = lane.path_of(sample)
      for steps in reverse 1..=path.size {
        edit cartons = on_path.get(path[..steps]) else continue
        cartons.all += 1
        break
      }
    }
  }

  on_path
}

// Marks the cartons that lost far more than the others' scatter explains, and returns whether it
// found any new ones.
fn mark_gutted(edit evidence: Evidence) -> Bool {
  (fitted, best) = fit.of(evidence)
  clump = scatter.by_unknown(evidence, fitted, best).min() else return false

  // Chance would take one of this many cartons so far in under 1 history in 20.
  limit = 3.0 + F64(evidence.lanes.sum(lane => lane.samples.size)).ln()
  var any_found = false
  for i, edit lane in evidence.lanes {
    // A large carton can pull the fit all the way to itself, but not the average carton.
    usual = min(fitted.taken_on(i, best), average_share_lost(lane))
    for edit sample in lane.samples {
      if sample.is_one_loss() or sample.share_lost() <= usual { continue }

      // Half of a carton is no handful, even if that's the only scatter there is.
      scale = if sample.share_lost() >= 0.5 { 1.0 } else { clump }
      if surprise(sample, usual) > limit * scale {
        sample.is_gutted = true
        any_found = true
      }
    }
  }

  any_found
}

fn average_share_lost(lane: Lane) -> F64 {
  taken = lane.samples.filter(sample => not sample.is_one_loss())
  if taken.is_empty() { 0.0 } else { taken.sum(sample => sample.share_lost()) / F64(taken.size) }
}

// How much less likely the carton's loss is at this rate than at its own, as a logarithm.
fn surprise(sample: Sample, rate: F64) -> F64 {
  (share, kept) = (sample.share_lost(), F64(sample.entered - sample.lost))
  F64(sample.lost) * (share / rate).ln() + kept * ((1.0 - share) / (1.0 - rate)).ln()
}
