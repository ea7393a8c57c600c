// The route that was booked for a shipment, and which place on it each scan takes.

// The ids of its legs, in order. A position in it is a *place*.
pub type Plan = List<Int> where is_plan(it), "must have 1 to 50 legs, and none twice in a row"

pub fn is_plan(legs: [Int]) -> Bool {
  1 <= legs.size <= 50 and every i in 1..legs.size { legs[i - 1] != legs[i] }
}

// Each scan takes a place of its leg, and none goes back. Scans that share a place are then by one
// leg, and in a row.
pub spec fn is_way(places: [Int], scans: [Int], plan: [Int]) -> Bool {
  places.size == scans.size and every i, place in places {
    0 <= place < plan.size and plan[place] == scans[i] and every j in 0..i { places[j] <= place }
  }
}

// How many different places are taken by the scans from this one on.
pub spec fn filled(places: [Int], scan: Int) -> Int {
  claim result >= 0
  decreases places.size - scan

  if scan < 0 or scan >= places.size { return 0 }
  is_shared = scan + 1 < places.size and places[scan + 1] == places[scan]
  filled(places, scan + 1) + if is_shared { 0 } else { 1 }
}

// The other way fills no more places. If it fills as many, it's later where they first differ.
pub spec fn is_no_better(other: [Int], places: [Int]) -> Bool {
  filled(other, 0) < filled(places, 0)
    or (filled(other, 0) == filled(places, 0) and every i in 0..min(places.size, other.size) {
      if every j in 0..i { other[j] == places[j] } { places[i] <= other[i] }
    })
}

// The place that each of these legs' scans takes, or none if they're off plan. Of several ways,
// it's the one that fills the most places, and then the one that puts each scan in turn earliest.
pub fn places_of(scans: [Int], plan: [Int]) -> List<Int>? {
  claim never panics
  claim terminates
  claim if result is some(places) { is_way(places, scans, plan) }
  claim every other: List<Int> {
    if is_way(other, scans, plan) { result is some(places) and is_no_better(other, places) }
  }

  most = most_filled_table(scans, plan)
  prove every other: List<Int> {
    if is_way(other, scans, plan) { most[0][0] != no_way }
  } by {
    if is_way(other, scans, plan) { none_fills_more(other, scans, plan, 0, 0) }
  }

  if most[0][0] == no_way { return none }

  var places = List<Int>(), place = 0
  for scan, leg in scans {
    invariant places.size == scan and place == first_open(places, scans, plan, scan)
    invariant 0 <= place <= plan.size and most_filled(scans, plan, scan, place) != no_way
    invariant is_way(places, scans[..scan], plan)
    invariant every i in 0..scan { is_chosen(places, scans, plan, i) }

    spec first = place
    while plan[place] != leg {
      invariant first <= place < plan.size and every passed in first..place { plan[passed] != leg }
      invariant most_filled(scans, plan, scan, place) == most_filled(scans, plan, scan, first)

      decreases plan.size - place

      place += 1
    }

    places.push(place)

    // The next scan shares this place, unless that would fill fewer.
    if most[scan + 1][place] < most[scan][place] { place += 1 }
  }

  prove every other: List<Int> {
    if is_way(other, scans, plan) { is_no_better(other, places) }
  } by {
    if is_way(other, scans, plan) { chosen_is_best(places, other, scans, plan) }
  }

  places
}

const no_way = -1

// How many places the scans from this one on can fill, from this place on. A scan never fills more
// by passing over a place of its leg, so the only choice is whether the next one shares it.
spec fn most_filled(scans: [Int], plan: [Int], scan: Int, place: Int) -> Int {
  claim no_way <= result <= max(scans.size - scan, 0)
  decreases scans.size - scan + plan.size - place

  if scan < 0 or scan >= scans.size { return 0 }
  if place < 0 or place >= plan.size { return no_way }
  if plan[place] != scans[scan] { return most_filled(scans, plan, scan, place + 1) }
  shared = most_filled(scans, plan, scan + 1, place)
  apart = most_filled(scans, plan, scan + 1, place + 1)
  if apart == no_way { shared } else { max(shared, 1 + apart) }
}

fn most_filled_table(scans: [Int], plan: [Int]) -> List<List<Int>> {
  claim result.size == scans.size + 1
  claim every scan, row in result { is_row(row, scans, plan, scan) }

  var most = List.filled(scans.size + 1, List<Int>())
  most[scans.size] = List.filled(plan.size + 1, 0)
  for scan in reverse 0..scans.size {
    invariant every i in scan..most.size { is_row(most[i], scans, plan, i) }

    rest = most[scan + 1]
    var row = List.filled(plan.size + 1, no_way)
    for place in reverse 0..plan.size {
      invariant every j in place..row.size { row[j] == most_filled(scans, plan, scan, j) }

      row[place] = if plan[place] != scans[scan] {
        row[place + 1]
      } else if rest[place + 1] == no_way {
        rest[place]
      } else {
        max(rest[place], 1 + rest[place + 1])
      }
    }

    most[scan] = row
  }

  most
}

spec fn is_row(row: [Int], scans: [Int], plan: [Int], scan: Int) -> Bool {
  row.size == plan.size + 1
    and every place, most in row { most == most_filled(scans, plan, scan, place) }
}

// ## Lemmas

// The first place that `places_of` leaves open to this scan.
spec fn first_open(places: [Int], scans: [Int], plan: [Int], scan: Int) -> Int {
  if scan <= 0 or scan > places.size { return 0 }
  last = places[scan - 1]
  is_worse_shared = most_filled(scans, plan, scan, last) < most_filled(scans, plan, scan - 1, last)
  if is_worse_shared { last + 1 } else { last }
}

// The scan takes the first open place of its leg, and the rest can then fill as many as before.
spec fn is_chosen(places: [Int], scans: [Int], plan: [Int], scan: Int) -> Bool {
  place = places.get(scan) else return false
  first = first_open(places, scans, plan, scan)
  first <= place
    and most_filled(scans, plan, scan, place) == most_filled(scans, plan, scan, first)
    and every passed in first..place { plan.get(passed) != scans.get(scan) }
}

proof fn none_fills_more(way: [Int], scans: [Int], plan: [Int], scan: Int, place: Int) {
  require is_way(way, scans, plan), 0 <= scan <= scans.size, 0 <= place <= plan.size
  require scan == scans.size or place <= way[scan]
  claim filled(way, scan) <= most_filled(scans, plan, scan, place)
  decreases scans.size - scan + plan.size - place

  if scan == scans.size { return }
  if plan[place] != scans[scan] {
    none_fills_more(way, scans, plan, scan, place + 1)
  } else if scan + 1 < scans.size and way[scan + 1] == place {
    none_fills_more(way, scans, plan, scan + 1, place)
  } else {
    none_fills_more(way, scans, plan, scan + 1, place + 1)
  }
}

proof fn chosen_fills_most(places: [Int], scans: [Int], plan: [Int], scan: Int) {
  require is_way(places, scans, plan), 0 <= scan <= scans.size
  require every i in 0..scans.size { is_chosen(places, scans, plan, i) }
  claim filled(places, scan)
    >= most_filled(scans, plan, scan, first_open(places, scans, plan, scan))
  decreases scans.size - scan

  if scan == scans.size { return }
  chosen_fills_most(places, scans, plan, scan + 1)
}

proof fn chosen_is_best(places: [Int], other: [Int], scans: [Int], plan: [Int]) {
  require is_way(places, scans, plan), is_way(other, scans, plan)
  require every i in 0..scans.size { is_chosen(places, scans, plan, i) }
  claim is_no_better(other, places)

  // These show that the other fills no more. Where the two first differ, it can only be earlier by
  // sharing the last scan's place, and `places_of` only passes that up if it fills fewer.
  none_fills_more(other, scans, plan, 0, 0)
  chosen_fills_most(places, scans, plan, 0)
}
