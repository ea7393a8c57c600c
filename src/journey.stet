// One shipment's counts and custody, and how its shortage divides between the counts.
import ./plans { Plan }

pub type Units = Int where 0 <= it <= 1_000_000

// A leg's custody of the shipment. `counted` is what it found as it took the shipment over.
pub data Stop { leg: Int, counted: Units? = none }

// `arrived` is none while the shipment is traveling.
pub data Journey { sent: Units, stops: List<Stop>, arrived: Units?, plan: Plan? = none }

// The scans between one count and the next, with the leg of each. There are none if the first leg
// counted, or if no custody was recorded.
pub data Part { legs: List<Int>, entered: Units, left: Units }

pub fn Part.lost(self) -> Int { @entered - @left }

pub fn Journey.shortage(self) -> Int? { @sent - (try @arrived) }

// No count is higher than any that came before it.
pub spec fn never_gains(journey: Journey) -> Bool {
  (journey.arrived else 0) <= journey.sent and every i, stop in journey.stops {
    if stop.counted is some(count) {
      (journey.arrived else 0) <= count <= journey.sent
        and every j in 0..i { count <= (journey.stops[j].counted else count) }
    }
  }
}

// No more arrived than was sent, and no count on the way is higher than that or than an earlier
// one. The arrival may be higher than those counts, which it then disputes.
pub spec fn may_be_recorded(journey: Journey) -> Bool {
  (journey.arrived else 0) <= journey.sent and never_gains(Journey { ..journey, arrived: none })
}

pub fn Journey.is_acceptable(self) -> Bool {
  claim result == may_be_recorded(self)

  var latest = @sent
  for at, stop in @stops {
    invariant latest == @sent or any j in 0..at { @stops[j].counted == latest }
    invariant latest <= @sent and every i in 0..at {
      if @stops[i].counted is some(earlier) {
        latest <= earlier <= @sent
          and every j in 0..i { earlier <= (@stops[j].counted else earlier) }
      }
    }

    count = stop.counted else continue
    if count > latest { return false }
    latest = count
  }

  (@arrived else 0) <= @sent
}

// Whether more arrived than this count on the way had found.
pub fn is_disputed(counted: Units?, arrived: Units?) -> Bool {
  counted is some(count) and arrived is some(units) and count < units
}

pub fn Journey.has_disputed_count(self) -> Bool {
  @stops.any(stop => is_disputed(stop.counted, @arrived))
}

// The same trip, as if its disputed counts had never been made.
pub fn Journey.without_disputed(self) -> Journey {
  claim result.sent == @sent and result.arrived == @arrived and result.stops.size == @stops.size
  claim result.plan == @plan and result.scans() == @scans()
  claim every i, stop in @stops {
    result.stops[i].leg == stop.leg
      and if (stop.counted else 0) >= (@arrived else 0) {
        result.stops[i].counted == stop.counted
      } else {
        result.stops[i].counted is none
      }
  }

  claim result.stops.filter_map(stop => stop.counted)
    == @stops.filter_map(stop => stop.counted).filter(count => count >= (@arrived else 0))

  claim if may_be_recorded(self) { never_gains(result) }

  stops = @stops.map(stop => if is_disputed(stop.counted, @arrived) {
    Stop { leg: stop.leg }
  } else {
    stop
  })

  Journey { sent: @sent, stops, arrived: @arrived, plan: @plan }
}

pub fn Journey.scans(self) -> List<Int> { @stops.map(stop => stop.leg) }

pub fn Journey.is_off_plan(self) -> Bool {
  claim result
    == (@plan is some(plan) and every way: List<Int> { not plans.is_way(way, @scans(), plan) })

  @plan is some(plan) and plans.places_of(@scans(), plan) is none
}

// An empty place is missed if a scan comes after it, or anything arrived. If 0 arrived, so is the
// first one after the scans.
pub spec fn is_missed(place: Int, places: [Int], arrived: Units?) -> Bool {
  not places.has(place)
    and (places.any(taken => taken > place)
      or (arrived is some(units) and (units > 0 or place == 0 or places.has(place - 1))))
}

// The legs of the missed places before this one.
pub spec fn missed_before(end: Int, plan: [Int], places: [Int], arrived: Units?) -> [Int] {
  if end <= 0 or end > plan.size { return [] }
  earlier = missed_before(end - 1, plan, places, arrived)
  if is_missed(end - 1, places, arrived) { earlier + [plan[end - 1]] } else { earlier }
}

// How many of the plan's places the shipment is taken to have reached, if its scans took these.
fn reach(plan: [Int], places: [Int], arrived: Units?) -> Int {
  claim if places.is_sorted() and places.all(place => 0 <= place < plan.size) {
    0 <= result <= plan.size
      and places.all(place => place < result)
      and every place in 0..plan.size {
        is_missed(place, places, arrived) == (place < result and not places.has(place))
      }
  }

  scanned = (places.last() else -1) + 1
  units = arrived else return scanned

  // A carton that vanished may never have got past the next leg.
  if units == 0 { min(scanned + 1, plan.size) } else { plan.size }
}

// The leg of each place that the shipment reached without a scan, in the plan's order.
pub fn Journey.missed_legs(self) -> List<Int> {
  claim never panics
  claim terminates
  claim if @plan is some(plan) and plans.places_of(@scans(), plan) is some(places) {
    result == missed_before(plan.size, plan, places, @arrived)
  } else {
    result.is_empty()
  }

  plan = @plan else return []
  places = plans.places_of(@scans(), plan) else return []
  var missed = List<Int>()
  reached = reach(plan, places, @arrived)
  for place in 0..reached {
    invariant missed == missed_before(place, plan, places, @arrived)

    if not places.has(place) { missed.push(plan[place]) }
  }

  prove every end in reached..=plan.size { missed == missed_before(end, plan, places, @arrived) }
  missed
}

// The same trip, with an uncounted stop at each place that was missed.
pub fn Journey.with_missed(take self) -> Journey {
  claim never panics
  claim terminates
  claim result.sent == @sent and result.arrived == @arrived and result.plan == @plan
  claim if never_gains(self) { never_gains(result) }
  claim if @plan is some(plan) { plans.places_of(@scans(), plan) returns _ }
  claim result.stops.filter_map(stop => stop.counted) == @stops.filter_map(stop => stop.counted)
  claim if @plan is some(plan) and plans.places_of(@scans(), plan) is some(places) {
    result.stops == route_before(plan.size, self, plan, places)
  } else {
    result.stops == @stops
  }

  plan = @plan else return self
  places = plans.places_of(@scans(), plan) else return self
  var stops = List<Stop>(), scan = 0
  reached = reach(plan, places, @arrived)
  for place in 0..reached {
    invariant 0 <= scan <= places.size
      and every i, taken in places { (i < scan) == (taken < place) }
    invariant stops == route_before(place, self, plan, places)
    invariant stops.filter_map(stop => stop.counted)
      == @stops[..scan].filter_map(stop => stop.counted)

    if not places.has(place) { stops.push(Stop { leg: plan[place] }) }
    spec before = stops
    spec first = scan
    while places.get(scan) == place {
      invariant first <= scan <= places.size and every i in first..scan { places[i] == place }
      invariant stops == before + @stops[first..scan]

      decreases places.size - scan

      stops.push(@stops[scan])
      scan += 1
    }

    prove every i, taken in places { (first <= i < scan) == (taken == place) }
    proof run_of_scans(place, @stops, places, first, scan)
  }

  prove scan == places.size
  prove every end in reached..=plan.size { stops == route_before(end, self, plan, places) } by {
    nothing_after(self, plan, places, reached, end)
  }

  Journey { ..self, stops }
}

// The trip that its parts and the report go by: a disputed count is left out, and a missed place is
// an uncounted stop.
pub fn Journey.as_judged(self) -> Journey { @without_disputed().with_missed() }

// The scans that took this place.
pub spec fn scans_at(place: Int, stops: [Stop], places: [Int]) -> [Stop] {
  last = stops.last() else return []
  earlier = scans_at(place, stops[..stops.size - 1], places)
  if places.get(stops.size - 1) == place { earlier + [last] } else { earlier }
}

// The places before this one in turn, each with its scans, or with an uncounted stop if it's
// missed.
pub spec fn route_before(end: Int, trip: Journey, plan: Plan, places: [Int]) -> [Stop] {
  if end <= 0 or end > plan.size { return [] }
  earlier = route_before(end - 1, trip, plan, places)
  if is_missed(end - 1, places, trip.arrived) {
    earlier + [Stop { leg: plan[end - 1] }]
  } else {
    earlier + scans_at(end - 1, trip.stops, places)
  }
}

// How many of these stops made a count.
pub spec fn counts_in(stops: [Stop]) -> Int { stops.count(stop => stop.counted is not none) }

// The legs that had the shipment after that many counts on the way, and before the next.
pub spec fn legs_after_counts(stops: [Stop], counts: Int) -> [Int] {
  claim if counts > counts_in(stops) { result.is_empty() }

  last = stops.last() else return []
  earlier = legs_after_counts(stops[..stops.size - 1], counts)
  if counts_in(stops) == counts { earlier + [last.leg] } else { earlier }
}

// Cuts the route at each count. A shipment that's still traveling has no parts.
pub fn Journey.parts(self) -> List<Part> {
  claim result.is_empty() == (@arrived is none)
  claim if @arrived is some(arrived) {
    result.sum(part => part.entered - part.left) == @sent - arrived
  }

  claim if never_gains(self) {
    every part in result { part.left <= part.entered }
  }

  // Each stop is in exactly one part, in order.
  claim if @arrived is not none {
    result.flat_map(part => part.legs) == @stops.map(stop => stop.leg)
  }

  // The parts run from each count to the next, and have the legs that came between.
  claim if @arrived is some(arrived) {
    result.map(part => part.entered) == [@sent] + @stops.filter_map(stop => stop.counted)
      and result.map(part => part.left) == @stops.filter_map(stop => stop.counted) + [arrived]
  }

  claim every i, part in result { part.legs == legs_after_counts(@stops, i) }

  arrived = @arrived else return []
  var parts = List<Part>(), legs = List<Int>(), entered = @sent
  for at, stop in @stops {
    invariant entered == @sent or any j in 0..at { @stops[j].counted == entered }

    invariant parts.size == counts_in(@stops[..at])
    invariant parts.map(part => part.left) == @stops[..at].filter_map(each => each.counted)

    if stop.counted is some(count) {
      parts.push(Part { legs: replace(edit legs, []), entered, left: count })
      entered = count
    }

    legs.push(stop.leg)
  }

  parts.push(Part { legs, entered, left: arrived })
  parts
}

// ## Lemmas

pub proof fn run_of_scans(place: Int, stops: [Stop], places: [Int], from: Int, to: Int) {
  require 0 <= from <= to <= stops.size <= places.size
  require every i in 0..stops.size { (from <= i < to) == (places[i] == place) }
  claim scans_at(place, stops, places) == stops[from..to]

  if stops.size == 0 { return }
  last = stops.size - 1
  run_of_scans(place, stops[..last], places, min(from, last), min(to, last))
}

proof fn nothing_after(trip: Journey, plan: Plan, places: [Int], reached: Int, end: Int) {
  require 0 <= reached <= end <= plan.size, places.size == trip.stops.size
  require places.all(place => place < reached)
  require every place in reached..plan.size { not is_missed(place, places, trip.arrived) }
  claim route_before(end, trip, plan, places) == route_before(reached, trip, plan, places)

  if end == reached { return }
  nothing_after(trip, plan, places, reached, end - 1)
}
