// How much more the losses scatter than they would if each unit took its own chances.
//
// Thieves take handfuls. Ten units that went together are one piece of evidence and not ten, so the
// ranges widen by this factor. It's Pearson's estimate of dispersion. It's only for the units that
// were taken, since the model already counts a carton that vanished as one loss.
import ./evidence { Evidence, Sample }
import ./model { Model }

type Tally {
  squared_errors: F64 = 0.0,
  freedom: F64 = 0.0,
  lost: F64 = 0.0,
  lost_squared: F64 = 0.0,
}

fn Tally.add(edit self, other: Tally) {
  @squared_errors += other.squared_errors
  @freedom += other.freedom
  @lost += other.lost
  @lost_squared += other.lost_squared
}

// Until there are enough cartons to compare, each shortage is taken to be a single event.
fn Tally.factor(self) -> F64 {
  if @lost == 0.0 { return 1.0 }
  typical_shortage = @lost_squared / @lost
  max(1.0, (@squared_errors + typical_shortage) / (@freedom + 1.0))
}

// Returns a factor of at least 1 for each unknown. It's that of its own lanes or of all
// lanes, whichever is more, so steady losses elsewhere don't make one lost carton look conclusive.
pub fn by_unknown(evidence: Evidence, fitted: Model, best: [F64]) -> List<F64> {
  var overall = Tally {}, own = List.filled(fitted.unknowns.size, Tally {})

  // The fit has used up one degree of freedom for each unknown, which the lanes share.
  used = min(1.0, F64(fitted.unknowns.size) / F64(evidence.lanes.size))
  for i, lane in evidence.lanes {
    samples = lane.samples.filter(
      sample => not fitted.counts_cartons() or (sample.entered > 1 and not sample.is_one_loss())
    )

    tally = tally_of(samples, fitted.taken_on(i, best), used)
    overall.add(tally)
    for unknown in Set.of(fitted.lanes[i].map(term => term.at)) { own[unknown].add(tally) }
  }

  own.map(tally => max(tally.factor(), overall.factor()))
}

fn tally_of(samples: [Sample], rate: F64, freedom_used: F64) -> Tally {
  var tally = Tally {
    lost: F64(samples.sum(sample => sample.lost)),
    lost_squared: samples.sum(sample => F64(sample.lost).powi(2)),
  }

  // A lane that's expected to lose everything shows nothing about scatter.
  if F64(samples.sum(sample => sample.entered)) * (1.0 - rate) < 0.5 { return tally }

  // Each carton counts for what it lost over what it was expected to, which is 1 on average. So
  // clean cartons, however many, can't make the one that was robbed look like many small losses.
  var cartons = 0.0
  for sample in samples {
    expected = F64(sample.entered) * rate
    tally.squared_errors += (F64(sample.lost) - expected).powi(2) / (expected * (1.0 - rate))
    cartons += F64(sample.lost) / expected
  }

  tally.freedom = max(0.0, cartons - freedom_used)
  tally
}
