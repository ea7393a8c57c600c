// What it means to skip scans on a planned route, and why the route then comes out the same. This
// is only for claims.
import ./journey { Journey, Stop }
import ./plans { Plan }
import ./together { is_ascending }

// `full` has no leg planned twice, one scan at each place, and an arrival above 0. `fewer` is the
// same with just the scans at the places in `kept`, and the rest had no count.
pub spec fn only_skips(fewer: Journey, full: Journey, kept: [Int]) -> Bool {
  full.plan is some(plan)
    and has_no_repeat(plan)
    and full.scans() == plan
    and (full.arrived else 0) > 0
    and fewer == Journey { ..full, stops: fewer.stops }
    and is_ascending(kept)
    and kept.size == fewer.stops.size
    and (every i, place in kept { full.stops.get(place) == fewer.stops[i] })
    and every place, stop in full.stops { kept.has(place) or stop.counted is none }
}

pub spec fn has_no_repeat(legs: [Int]) -> Bool {
  every j in 0..legs.size {
    every i in 0..j { legs[i] != legs[j] }
  }
}

pub proof fn route_is_the_same(fewer: Journey, full: Journey, kept: [Int]) {
  require only_skips(fewer, full, kept)
  claim identical(fewer.as_judged(), full.as_judged())

  spec believed = full.without_disputed()
  spec all = range_list(0, full.stops.size)

  // Each comes out as the full route.
  restores_the_skipped(fewer.without_disputed(), believed, kept)

  // The full one is the case in which nothing was skipped.
  restores_the_skipped(believed, believed, all)
}

proof fn restores_the_skipped(fewer: Journey, full: Journey, kept: [Int]) {
  require only_skips(fewer, full, kept)
  claim if fewer.with_missed() returns route { identical(route, full) }

  plan = full.plan else return
  places = plans.places_of(fewer.scans(), plan) else return

  // With no leg planned twice, there's no other way.
  prove places == kept
  restores_up_to(plan.size, fewer, full, plan, kept)
}

proof fn restores_up_to(end: Int, fewer: Journey, full: Journey, plan: Plan, kept: [Int]) {
  require only_skips(fewer, full, kept), full.plan == plan, 0 <= end <= plan.size
  claim journey.route_before(end, fewer, plan, kept) == full.stops[..end]

  if end == 0 { return }
  restores_up_to(end - 1, fewer, full, plan, kept)
  if kept.find(end - 1) is some(scan) {
    journey.run_of_scans(end - 1, fewer.stops, kept, scan, scan + 1)
  }
}
