// How much more the losses scatter than they would if each unit took its own chances.
//
// Thieves take handfuls. Ten units that went together are one piece of evidence and not ten, so the
// ranges widen by this factor. It's Pearson's estimate of dispersion. It's only for the units that
// were taken, since the model already counts a carton that vanished as one loss.
import ./model { Model }
import ./reading { Carton, Reading }

type Tally {
  squared_errors: F64 = 0.0,
  freedom: F64 = 0.0,
  lost: F64 = 0.0,
  lost_squared: F64 = 0.0,
}

fn Tally.add(edit self, other: Tally) {
  @squared_errors += other.squared_errors
  @freedom += other.freedom
  @lost += other.lost
  @lost_squared += other.lost_squared
}

// Until there are enough cartons to compare, each shortage is taken to be a single event.
fn Tally.factor(self) -> F64 {
  if @lost == 0.0 { return 1.0 }
  typical_shortage = @lost_squared / @lost
  max(1.0, (@squared_errors + typical_shortage) / (@freedom + 1.0))
}

// Returns a factor of at least 1 for each unknown. It's that of its own lanes or of all
// lanes, whichever is more, so steady losses elsewhere don't make one lost carton look conclusive.
pub fn by_unknown(reading: Reading, fitted: Model, best: [F64]) -> List<F64> {
  var overall = Tally {}, own = List.filled(fitted.unknowns.size, Tally {})

  // The fit has used up one degree of freedom for each unknown, which the lanes share.
  used = min(1.0, F64(fitted.unknowns.size) / F64(reading.cartons.size))
  for i, on_lane in reading.cartons {
    cartons = on_lane.filter(carton => shows_scatter(carton, fitted))
    tally = tally_of(cartons, fitted.taken_on(i, best), used)
    overall.add(tally)
    for unknown in Set.of(fitted.lanes[i].map(term => term.at)) { own[unknown].add(tally) }
  }

  own.map(tally => max(tally.factor(), overall.factor()))
}

// Lost cartons are set aside. That includes every carton of 1 that had its unit taken, so the other
// cartons of 1 are all whole, however much is taken, and would pass for scatter. If no carton was
// lost, none has been set aside, and the cartons of 1 are as fair a sample as the rest.
fn shows_scatter(carton: Carton, fitted: Model) -> Bool {
  carton.fate is :survived and (carton.sample.entered > 1 or not fitted.counts_cartons())
}

fn tally_of(cartons: [Carton], rate: F64, freedom_used: F64) -> Tally {
  var tally = Tally {
    lost: F64(cartons.sum(carton => carton.sample.lost)),
    lost_squared: cartons.sum(carton => F64(carton.sample.lost).powi(2)),
  }

  // A lane that's expected to lose everything shows nothing about scatter.
  if F64(cartons.sum(carton => carton.sample.entered)) * (1.0 - rate) < 0.5 { return tally }

  // Each carton counts for what it lost over what it was expected to, which is 1 on average. So
  // clean cartons, however many, can't make the one that was robbed look like many small losses.
  var counted = 0.0
  for carton in cartons {
    (lost, expected) = (F64(carton.sample.lost), F64(carton.sample.entered) * rate)
    tally.squared_errors += (lost - expected).powi(2) / (expected * (1.0 - rate))
    counted += lost / expected
  }

  tally.freedom = max(0.0, counted - freedom_used)
  tally
}
