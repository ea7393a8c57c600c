// A trip as the analysis sees it. A rate is for a whole visit, and nothing says how much of one
// came before a count that was made partway through it. So such a count doesn't end a stretch,
// though it does end one of the shipment's parts.
import ./journey { Journey, Stop, Units }
import ./plans { Plan }
import ./together

// A count that a leg made partway through its own visit, which is at this position in `legs`.
pub data Recount { visit: Size, units: Units }

// The whole visits between one cut and the next, with the leg of each. A cut is any count that
// isn't a recount. There are no visits if the first leg counted, or if no custody was recorded.
pub data Stretch { legs: List<Int>, entered: Units, left: Units, recounts: List<Recount> = [] }
  where every i in 1..legs.size { legs[i - 1] != legs[i] },
    every recount in recounts { recount.visit < legs.size }

pub fn Stretch.lost(self) -> Int { @entered - @left }

// The legs before each recount if they lost something, and likewise those after it. The leg that
// counted is on both sides.
pub fn Stretch.short_sides(self) -> List<List<Int>> {
  claim every a: Int {
    every b: Int {
      together.has_both_or_neither(result, a, b) == together.share_short_sides(self, a, b)
    }
  }

  var sides = List<List<Int>>()
  for at, recount in @recounts {
    invariant every a: Int {
      every b: Int {
        together.has_both_or_neither(sides, a, b)
          == every i in 0..at { together.are_on_same_sides(self, @recounts[i], a, b) }
      }
    }

    if recount.units < @entered { sides.push(@legs[..recount.visit + 1]) }
    if recount.units > @left { sides.push(@legs[recount.visit..]) }
  }

  sides
}

// A shipment that's still traveling has no stretches, so whatever is worked out from them leaves it
// out.
pub fn stretches_on(trip: Journey) -> List<Stretch> {
  claim result.is_empty() == (trip.arrived is none)
  claim if trip.arrived is some(arrived) {
    result.sum(stretch => stretch.entered - stretch.left) == trip.sent - arrived
  }

  claim if journey.never_gains(trip) {
    every stretch in result { stretch.left <= stretch.entered }
  }

  // They run from each cut to the next, and have the visits and the recounts that came between.
  claim if trip.arrived is some(arrived) {
    result.map(stretch => stretch.entered) == [trip.sent] + cuts_in(trip.stops)
      and result.map(stretch => stretch.left) == cuts_in(trip.stops) + [arrived]
  }

  claim every i, stretch in result { stretch.legs == visits_after_cuts(trip.stops, i) }
  claim every i, stretch in result {
    stretch.recounts.map(each => (each.visit, each.units)) == recounts_after_cuts(trip.stops, i)
  }

  claim every stretch in result {
    every i in 1..stretch.legs.size {
      passes_uncounted(trip.stops, stretch.legs[i - 1], stretch.legs[i])
    }
  }

  arrived = trip.arrived else return []
  var stretches = List<Stretch>(), legs = List<Int>(), recounts = List<Recount>()
  var entered = trip.sent
  for at, stop in trip.stops {
    // This is why `legs` can tell whether a stop is a later scan in a row.
    invariant legs.last() == trip.stops[..at].last()?.leg

    invariant entered == trip.sent or any j in 0..at { trip.stops[j].counted == entered }
    invariant stretches.sum(each => each.entered - each.left) == trip.sent - entered
    invariant stretches.size == cuts_in(trip.stops[..at]).size
    invariant stretches.map(each => each.left) == cuts_in(trip.stops[..at])
    invariant stretches.map(each => each.entered) + [entered]
      == [trip.sent] + cuts_in(trip.stops[..at])
    invariant legs == visits_after_cuts(trip.stops[..at], stretches.size)
    invariant recounts.map(each => (each.visit, each.units))
      == recounts_after_cuts(trip.stops[..at], stretches.size)
    invariant every i, stretch in stretches {
      stretch.recounts.map(each => (each.visit, each.units))
        == recounts_after_cuts(trip.stops[..at], i)
    }

    if stop.counted is some(units) {
      if legs.last() == stop.leg and units > 0 {
        recounts.push(Recount { visit: legs.size - 1, units })
      } else {
        stretches.push(Stretch {
          legs: replace(edit legs, []),
          entered,
          left: units,
          recounts: replace(edit recounts, []),
        })

        entered = units
      }
    }

    if legs.last() != stop.leg { legs.push(stop.leg) }
  }

  stretches.push(Stretch { legs, entered, left: arrived, recounts })
  stretches
}

// ## The same, in terms of the records

// Whether this stop is a later scan in a row by one leg, and has a count. A count of 0 is no
// recount, since nothing could be lost after it.
pub spec fn is_recount(stops: [Stop], at: Int) -> Bool {
  0 < at < stops.size and stops[at - 1].leg == stops[at].leg and (stops[at].counted else 0) > 0
}

pub spec fn has_no_recount(stops: [Stop]) -> Bool {
  every at in 0..stops.size { not is_recount(stops, at) }
}

// The counts that end a stretch, which are all but the recounts.
pub spec fn cuts_in(stops: [Stop]) -> [Int] {
  claim result.size <= stops.size

  last = stops.last() else return []
  earlier = cuts_in(stops[..stops.size - 1])
  units = last.counted else return earlier
  if is_recount(stops, stops.size - 1) { earlier } else { earlier + [units] }
}

// The leg of each visit after that many cuts, and before the next.
pub spec fn visits_after_cuts(stops: [Stop], cuts: Int) -> [Int] {
  claim if cuts > cuts_in(stops).size { result.is_empty() }

  last = stops.last() else return []
  earlier = visits_after_cuts(stops[..stops.size - 1], cuts)
  if cuts_in(stops).size == cuts and earlier.last() != last.leg {
    earlier + [last.leg]
  } else {
    earlier
  }
}

// For each recount during those visits, the position of its visit and what it found.
pub spec fn recounts_after_cuts(stops: [Stop], cuts: Int) -> [(Int, Int)] {
  claim if cuts > cuts_in(stops).size { result.is_empty() }

  last = stops.last() else return []
  earlier = recounts_after_cuts(stops[..stops.size - 1], cuts)
  if cuts_in(stops).size != cuts or not is_recount(stops, stops.size - 1) { return earlier }
  earlier + [(visits_after_cuts(stops, cuts).size - 1, last.counted else 0)]
}

// Whether `to` took the shipment over straight from `from`, and didn't count it.
pub spec fn passes_uncounted(stops: [Stop], from: Int, to: Int) -> Bool {
  any i in 1..stops.size {
    stops[i - 1].leg == from and stops[i].leg == to and stops[i].counted is none
  }
}

pub spec fn are_neighbors(legs: [Int], from: Int, to: Int) -> Bool {
  any i in 1..legs.size { legs[i - 1] == from and legs[i] == to }
}

// ## Lemmas

// With no recount, each stretch has the legs of one of the shipment's parts.
pub proof fn every_count_cuts(stops: [Stop], cuts: Int) {
  require has_no_recount(stops)
  claim cuts_in(stops).size == journey.counts_in(stops)
  claim recounts_after_cuts(stops, cuts).is_empty()
  claim every leg: Int {
    visits_after_cuts(stops, cuts).has(leg) == journey.legs_after_counts(stops, cuts).has(leg)
  }

  if stops.size > 0 { every_count_cuts(stops[..stops.size - 1], cuts) }
}

// A missed place never comes just before a scan by its own leg, so it can't turn a count into a
// recount.
pub proof fn judging_adds_no_recount(trip: Journey) {
  require has_no_recount(trip.stops)
  claim if trip.as_judged() returns judged { has_no_recount(judged.stops) }

  spec believed = trip.without_disputed()
  plan = trip.plan else return
  places = plans.places_of(believed.scans(), plan) else return
  no_recount_before(plan.size, believed, plan, places)
}

proof fn no_recount_before(end: Int, trip: Journey, plan: Plan, places: [Int]) {
  require 0 <= end <= plan.size,
    has_no_recount(trip.stops),
    plans.is_way(places, trip.scans(), plan)
  claim has_no_recount(journey.route_before(end, trip, plan, places))
  claim if end > 0 and places.any(taken => taken >= end) {
    journey.route_before(end, trip, plan, places).last()?.leg == plan[end - 1]
  }

  if end == 0 { return }
  no_recount_before(end - 1, trip, plan, places)
  no_recount_at(end - 1, plan[end - 1], trip.stops, places)
}

proof fn no_recount_at(place: Int, leg: Int, stops: [Stop], places: [Int]) {
  require has_no_recount(stops), stops.size <= places.size, places.is_sorted()
  require every i, stop in stops { places[i] != place or stop.leg == leg }
  claim has_no_recount(journey.scans_at(place, stops, places))
  claim every stop in journey.scans_at(place, stops, places) { stop.leg == leg }
  claim journey.scans_at(place, stops, places).is_empty()
    == every i in 0..stops.size { places[i] != place }

  if stops.size > 0 { no_recount_at(place, leg, stops[..stops.size - 1], places) }
}
