// A trip as the analysis sees it. A rate is for a whole visit, and nothing says how much of one
// came before a count that was made partway through it. So such a count doesn't end a stretch,
// though it does end one of the shipment's parts.
import ./journey { Journey, Stop, Units }
import ./together

// A count that a leg made partway through its own visit, which is at this position in `legs`.
pub data Recount { visit: Size, units: Units }

// The whole visits between one count and the next, with the leg of each. There are none if the
// first leg counted, or if no custody was recorded.
pub data Stretch { legs: List<Int>, entered: Units, left: Units, recounts: List<Recount> = [] }
  where every i in 1..legs.size { legs[i - 1] != legs[i] },
    every recount in recounts { recount.visit < legs.size }

pub fn Stretch.lost(self) -> Int { @entered - @left }

// The legs before each recount if they lost something, and likewise those after it. The leg that
// counted is on both sides.
pub fn Stretch.short_sides(self) -> List<List<Int>> {
  claim every a: Int {
    every b: Int {
      together.has_both_or_neither(result, a, b) == together.share_short_sides(self, a, b)
    }
  }

  var sides = List<List<Int>>()
  for recount in @recounts {
    if recount.units < @entered { sides.push(@legs[..recount.visit + 1]) }
    if recount.units > @left { sides.push(@legs[recount.visit..]) }
  }

  sides
}

// A shipment that's still traveling has no stretches, so whatever is worked out from them leaves it
// out.
pub fn stretches_on(trip: Journey) -> List<Stretch> {
  claim result.is_empty() == (trip.arrived is none)
  claim if trip.arrived is some(arrived) {
    result.sum(stretch => stretch.entered - stretch.left) == trip.sent - arrived
  }

  claim if journey.never_gains(trip) {
    every stretch in result { stretch.left <= stretch.entered }
  }

  // They run from each cut to the next, and have the visits and the recounts that came between.
  claim if trip.arrived is some(arrived) {
    result.map(stretch => stretch.entered) == [trip.sent] + cuts_in(trip.stops)
      and result.map(stretch => stretch.left) == cuts_in(trip.stops) + [arrived]
  }

  claim every i, stretch in result { stretch.legs == visits_after_cuts(trip.stops, i) }
  claim every i, stretch in result {
    stretch.recounts.map(each => (each.visit, each.units)) == recounts_after_cuts(trip.stops, i)
  }

  claim every stretch in result {
    every i in 1..stretch.legs.size {
      passes_uncounted(trip.stops, stretch.legs[i - 1], stretch.legs[i])
    }
  }

  arrived = trip.arrived else return []
  var stretches = List<Stretch>(), legs = List<Int>(), recounts = List<Recount>()
  var entered = trip.sent
  for stop in trip.stops {
    if stop.counted is some(units) {
      if legs.last() == stop.leg and units > 0 {
        recounts.push(Recount { visit: legs.size - 1, units })
      } else {
        stretches.push(Stretch {
          legs: replace(edit legs, []),
          entered,
          left: units,
          recounts: replace(edit recounts, []),
        })

        entered = units
      }
    }

    if legs.last() != stop.leg { legs.push(stop.leg) }
  }

  stretches.push(Stretch { legs, entered, left: arrived, recounts })
  stretches
}

// ## The same, in terms of the records

// Whether this stop is a later scan in a row by one leg, and has a count. A count of 0 is no
// recount, since nothing could be lost after it.
pub spec fn is_recount(stops: [Stop], at: Int) -> Bool {
  0 < at < stops.size and stops[at - 1].leg == stops[at].leg and (stops[at].counted else 0) > 0
}

// The counts that end a stretch, which are all but the recounts.
pub spec fn cuts_in(stops: [Stop]) -> [Int] {
  claim result.size <= stops.size

  last = stops.last() else return []
  earlier = cuts_in(stops[..stops.size - 1])
  units = last.counted else return earlier
  if is_recount(stops, stops.size - 1) { earlier } else { earlier + [units] }
}

// The leg of each visit after that many cuts, and before the next.
pub spec fn visits_after_cuts(stops: [Stop], cuts: Int) -> [Int] {
  claim if cuts > cuts_in(stops).size { result.is_empty() }

  last = stops.last() else return []
  earlier = visits_after_cuts(stops[..stops.size - 1], cuts)
  if cuts_in(stops).size == cuts and earlier.last() != last.leg {
    earlier + [last.leg]
  } else {
    earlier
  }
}

// For each recount during those visits, the position of its visit and what it found.
pub spec fn recounts_after_cuts(stops: [Stop], cuts: Int) -> [(Int, Int)] {
  claim if cuts > cuts_in(stops).size { result.is_empty() }

  last = stops.last() else return []
  earlier = recounts_after_cuts(stops[..stops.size - 1], cuts)
  if cuts_in(stops).size != cuts or not is_recount(stops, stops.size - 1) { return earlier }
  earlier + [(visits_after_cuts(stops, cuts).size - 1, last.counted else 0)]
}

// Whether `to` took the shipment over straight from `from`, and didn't count it.
pub spec fn passes_uncounted(stops: [Stop], from: Int, to: Int) -> Bool {
  any i in 1..stops.size {
    stops[i - 1].leg == from and stops[i].leg == to and stops[i].counted is none
  }
}

pub spec fn are_neighbors(legs: [Int], from: Int, to: Int) -> Bool {
  any i in 1..legs.size { legs[i - 1] == from and legs[i] == to }
}
