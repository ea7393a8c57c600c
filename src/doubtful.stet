// A second way to read the same records, for the cartons that a plain reading makes too much of.
// The counts can't say which reading is right, so a range has to cover both.
import ./evidence { Evidence, Lane, Sample }
import ./fit
import ./scatter

// Returns none if no carton is in doubt.
pub fn reread(evidence: Evidence) -> Evidence? {
  var second = copy evidence

  // One gutted carton can hide a smaller one.
  while mark_gutted(edit second) {}
  if second == evidence { none } else { second }
}

// Marks the cartons that lost far more than the others' scatter explains, and returns whether it
// found any new ones.
fn mark_gutted(edit evidence: Evidence) -> Bool {
  (fitted, best) = fit.of(evidence)
  clump = scatter.by_unknown(evidence, fitted, best).min() else return false

  // Chance would take one of this many cartons so far in under 1 history in 20.
  limit = 3.0 + F64(evidence.lanes.sum(lane => lane.samples.size)).ln()
  var any_found = false
  for i, edit lane in evidence.lanes {
    // A large carton can pull the fit all the way to itself, but not the average carton.
    usual = min(fitted.taken_on(i, best), average_share_lost(lane))
    for edit sample in lane.samples {
      if sample.is_one_loss() or sample.share_lost() <= usual { continue }

      // Half of a carton is no handful, even if that's the only scatter there is.
      scale = if sample.share_lost() >= 0.5 { 1.0 } else { clump }
      if surprise(sample, usual) > limit * scale {
        sample.is_gutted = true
        any_found = true
      }
    }
  }

  any_found
}

fn average_share_lost(lane: Lane) -> F64 {
  taken = lane.samples.filter(sample => not sample.is_one_loss())
  if taken.is_empty() { 0.0 } else { taken.sum(sample => sample.share_lost()) / F64(taken.size) }
}

// How much less likely the carton's loss is at this rate than at its own, as a logarithm.
fn surprise(sample: Sample, rate: F64) -> F64 {
  (share, kept) = (sample.share_lost(), F64(sample.entered - sample.lost))
  F64(sample.lost) * (share / rate).ln() + kept * ((1.0 - share) / (1.0 - rate)).ln()
}
