// The whole analysis, from shipments to a ranked list and the place for the next count.
import ./evidence { Evidence, handover_was_made }
import ./explanations { Explanations }
import ./journey { Journey }
import ./next_count { Place }
import ./stretch { Stretch, are_neighbors, passes_uncounted, stretches_on }
import ./together { are_the_groups }

// A share of the units, to a hundredth of a percent.
pub type Rate = Decimal(4)

pub fn rounded(rate: F64) -> Rate {
  Rate.units((rate * 10_000.0).round().to_int(0, 10_000) else panic("a rate is from 0 to 1"))
}

// One leg, or several that are indistinguishable, whose rates are then for all of them together.
pub data Suspect { legs: List<Int>, rate: Rate, low: Rate, high: Rate, units_handled: Int }

// `units_unattributed` is the part of `units_lost` that went while no leg had custody.
pub data Findings {
  units_lost: Int,
  units_unattributed: Int,
  ranking: List<Suspect>,
  next_count: Place?,
}

pub fn Findings.of(journeys: [Journey]) -> Findings { findings_from(stretches_of(journeys)) }

fn findings_from(stretches: [Stretch]) -> Findings {
  claim are_the_groups(result.ranking.map(suspect => suspect.legs), stretches)
  claim result.units_lost == stretches.sum(stretch => stretch.entered - stretch.left)

  claim if result.next_count is some(place) {
    place.before.last() is some(from)
      and place.after.first() is some(to)
      and from != to
      and stretches.any(stretch => are_neighbors(stretch.legs, from, to))
  }

  evidence = Evidence.of(stretches)
  found = Explanations.of(evidence)
  place = next_count.best_place(evidence, found)

  // The place is on a lane, and this traces it back to a stretch.
  proof if place is some(chosen) {
    handover_was_made(evidence.lanes, stretches, chosen.before, chosen.after)
  }

  Findings {
    units_lost: stretches.sum(stretch => stretch.lost()),
    units_unattributed: stretches
      .filter(stretch => stretch.legs.is_empty())
      .sum(stretch => stretch.lost()),
    ranking: ranked(evidence, found),
    next_count: place,
  }
}

// This is all that the analysis sees of the shipments.
pub fn stretches_of(journeys: [Journey]) -> List<Stretch> {
  claim every trip in journeys { trip.as_judged() returns _ }
  claim result == journeys.flat_map(trip => stretches_on(trip.as_judged()))

  // Those that are traveling add nothing.
  claim result == journeys
    .filter(trip => trip.arrived is not none)
    .flat_map(trip => stretches_on(trip.as_judged()))

  claim result.sum(stretch => stretch.entered - stretch.left) == total_shortage(journeys)
  claim every stretch in result {
    every i in 1..stretch.legs.size {
      went_uncounted(journeys, stretch.legs[i - 1], stretch.legs[i])
    }
  }

  stretches = journeys.flat_map(trip => stretches_on(trip.as_judged()))

  // The prover finds this by itself, but only in its longer search.
  proof filter_flat_map(
    journeys,
    trip => trip.arrived is not none,
    trip => stretches_on(trip.as_judged()),
  )
  stretches
}

// The analysis only sees a shipment once its missed places have been filled in.
pub proof fn same_route_same_stretches(journeys: [Journey], others: [Journey], at: Int) {
  require others.size == journeys.size, 0 <= at < journeys.size
  require every i, trip in journeys { i == at or others[i] == trip }
  require if others[at].as_judged() returns one {
    if journeys[at].as_judged() returns other { identical(one, other) }
  }

  claim identical(stretches_of(journeys), stretches_of(others))
}

// Whether a shipment that has arrived went straight from one leg to the other, with no count
// or a disputed one. Either may have been missed.
pub spec fn went_uncounted(journeys: [Journey], from: Int, to: Int) -> Bool {
  journeys.any(
    trip => trip.arrived is not none and passes_uncounted(trip.as_judged().stops, from, to)
  )
}

pub spec fn total_shortage(journeys: [Journey]) -> Int {
  journeys.sum(trip => trip.sent - (trip.arrived else trip.sent))
}

fn ranked(evidence: Evidence, found: Explanations) -> List<Suspect> {
  claim is_permutation(result.map(suspect => suspect.legs), evidence.groups)
  claim every i in 1..result.size { result[i - 1].rate >= result[i].rate }

  suspects = List.filled_by(evidence.groups.size, group => {
    (legs, estimate) = (evidence.groups[group], found.estimates[group])
    Suspect {
      legs,
      rate: rounded(estimate.rate),
      low: rounded(estimate.low),
      high: rounded(estimate.high),
      units_handled: evidence.lanes.sum(lane => if lane.legs.has(legs[0]) {
        lane.entered()
      } else {
        0
      }),
    }
  })

  suspects.sorted_by(suspect => -suspect.rate.units)
}

// Equal rates share a rank, so the order in which legs were added never singles one out.
pub fn Findings.rank_of(self, suspect: Suspect) -> Int {
  1 + @ranking.count(other => other.rate > suspect.rate)
}
