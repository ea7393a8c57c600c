import random
import ./examples { trips }
import ./journey { Stop }

fn summary(journeys: [Journey]) -> List<Text> {
  findings = Findings.of(journeys)
  findings.ranking.map(suspect => "{findings.rank_of(suspect)}. {suspect.legs} {suspect.rate}")
}

test "the worst leg comes first, and equal ones share a rank" {
  lossy = trips([1, 3], 90, times: 20) + trips([2, 3], 90, times: 20)
  clean = trips([1, 4], 100, times: 20) + trips([2], 100, times: 20)
  expect summary(lossy + clean)
    == ["1. [3] 0.1000", "2. [1] 0.0000", "2. [2] 0.0000", "2. [4] 0.0000"]
}

test "legs that the routes treat alike aren't ranked by their ids" {
  square = trips([1, 3], 81, times: 20)
    + trips([1, 4], 81, times: 20)
    + trips([2, 3], 81, times: 20)
    + trips([2, 4], 81, times: 20)
  expect summary(square) == ["1. [1] 0.1000", "1. [2] 0.1000", "1. [3] 0.1000", "1. [4] 0.1000"]
}

test "legs that always appear together share one entry, until a count comes between them" {
  together = trips([1, 2, 3], 90, times: 20) + trips([3], 100, times: 20)
  expect summary(together) == ["1. [1, 2] 0.1000", "2. [3] 0.0000"]

  counted = Journey {
    sent: 100,
    stops: [Stop { leg: 1 }, Stop { leg: 2, counted: 100 }],
    arrived: 90,
  }

  expect summary(together + [counted]) == ["1. [2] 0.1000", "2. [1] 0.0000", "2. [3] 0.0000"]

  // The count only tells once its shipment has arrived.
  expect summary(together + [Journey { ..counted, arrived: none }]) == summary(together)
}

test "what no leg had custody of is lost, but isn't blamed on one" {
  short_packed = Journey { sent: 100, stops: [Stop { leg: 1, counted: 95 }], arrived: 95 }
  findings = Findings.of(trips([], 98, times: 1) + [short_packed])
  expect findings.units_lost == 7 and findings.units_unattributed == 7
  expect findings.ranking[0].rate == 0 and findings.ranking[0].units_handled == 95
}

test "a leg can't lower its rate by counting a carton again and again" {
  watched = Journey {
    sent: 100,
    stops: List.filled(10, Stop { leg: 1, counted: 100 }),
    arrived: 90,
  }

  expect summary(List.filled(20, watched) + trips([2], 97, times: 20))
    == ["1. [1] 0.1000", "2. [2] 0.0300"]
}

// Each of the two legs loses 10%.
test "a depot that counts a carton in and out isn't blamed for its carrier's loss" {
  stops: List<Stop> = [Stop { leg: 1, counted: 100 }, Stop { leg: 1, counted: 90 }, Stop { leg: 2 }]
  counted = List.filled(20, Journey { sent: 100, stops, arrived: 81 })
  expect summary(counted + trips([1], 90, times: 20)) == ["1. [1] 0.1000", "1. [2] 0.1000"]
}

test "a carton that a leg finds empty on a second count clears the legs after it" {
  stops: List<Stop> = [Stop { leg: 1 }, Stop { leg: 1, counted: 0 }, Stop { leg: 2 }]
  expect summary([Journey { sent: 100, stops, arrived: 0 }]) == ["1. [1] 1.0000"]
}

test "a second count of 0 clears nobody if something arrived" {
  stops: List<Stop> = [Stop { leg: 1 }, Stop { leg: 1, counted: 0 }, Stop { leg: 2 }]
  expect summary([Journey { sent: 100, stops, arrived: 90 }]) == ["1. [1, 2] 0.1000"]
}

type SmallLeg = Int where 1 <= it <= 5
type Taken = Int where 0 <= it <= 10

// Each visit is a leg, what it takes, and whether it counts first.
data Sketch { visits: List<(SmallLeg, Taken, Bool)>, has_arrived: Bool }

fn Sketch.journey(self) -> Journey {
  var left = 30, stops = List<Stop>()
  for (leg, taken, counts) in @visits {
    stops.push(Stop { leg, counted: if counts { left } else { none } })
    left -= min(taken, left)
  }

  Journey { sent: 30, stops, arrived: if @has_arrived { left } else { none } }
}

test "traveling shipments change no finding, and the others' shortages add up" (
  sketches: List<Sketch>,
) {
  journeys = sketches.map(sketch => sketch.journey())
  arrived = journeys.filter(trip => trip.arrived is not none)
  findings = Findings.of(journeys)
  expect findings == Findings.of(arrived)
  expect findings.units_lost == arrived.sum(trip => 30 - (trip.arrived else 0))
}

test "no leg is singled out from one that always follows it" (sketches: List<Sketch>) {
  var journeys = sketches.map(sketch => sketch.journey())
  for edit trip in journeys {
    trip.stops = trip.stops.flat_map(stop => {
      followed: List<Stop> = if stop.leg == 1 { [stop, Stop { leg: 6 }] } else { [stop] }
      followed
    })
  }

  for suspect in Findings.of(journeys).ranking { expect suspect.legs.has(1) == suspect.legs.has(6) }
}

// The same trip, if legs that had the carton recorded that again, and with this chance counted what
// was then in it. One that's found empty is left out, since that does show where the loss had
// ended.
fn with_more_records(trip: Journey, counting: F64, edit rng: random.Rng) -> Journey {
  var stops = List<Stop>(), latest = trip.sent
  for at, stop in trip.stops {
    stops.push(stop)
    latest = stop.counted else latest
    next = trip.stops[at + 1..].filter_map(later => later.counted).first() else trip.arrived else 0
    while rng.chance(0.4) {
      is_counted = latest > 0 and rng.chance(counting)
      if is_counted { latest = rng.between(max(next, 1), latest) }
      stops.push(Stop { leg: stop.leg, counted: if is_counted { latest } else { none } })
    }
  }

  Journey { ..trip, stops }
}

test "it doesn't matter how many uncounted records a leg makes of one visit" (
  sketches: List<Sketch>,
  seed: u32,
) {
  var rng = random.new(seed)
  journeys = sketches.map(sketch => sketch.journey())
  expect Findings.of(journeys.map(trip => with_more_records(trip, 0.0, edit rng)))
    == Findings.of(journeys)
}

test "counting again adds no visit and no loss" (sketches: List<Sketch>, seed: u32) {
  var rng = random.new(seed)
  journeys = sketches.map(sketch => sketch.journey())
  before = Findings.of(journeys)
  after = Findings.of(journeys.map(trip => with_more_records(trip, 0.7, edit rng)))
  expect (after.units_lost, after.units_unattributed)
    == (before.units_lost, before.units_unattributed)
  for suspect in after.ranking {
    // It may divide a group, but never joins two.
    expect before.ranking.any(
      group => suspect.legs.all(leg => group.legs.has(leg))
        and group.units_handled == suspect.units_handled
    )
  }
}

test "counting again changes no rate or range if every leg counted as it took over" (
  sketches: List<Sketch>,
  seed: u32,
) {
  var rng = random.new(seed)
  journeys = sketches.map(
    sketch => Sketch {
      ..sketch,
      visits: sketch.visits.map(each => (each.0, each.1, true)),
    }.journey()
  )
  before = Findings.of(journeys)
  after = Findings.of(journeys.map(trip => with_more_records(trip, 0.7, edit rng)))
  expect after == before
}

test "a suggested count is at a handover that a short shipment made uncounted" (
  sketches: List<Sketch>,
) {
  journeys = sketches.map(sketch => sketch.journey())
  findings = Findings.of(journeys)
  place = findings.next_count else {
    // Then there's no group left to separate, unless it loses nothing.
    expect findings.ranking.all(suspect => suspect.legs.size == 1 or suspect.rate == 0)
    return
  }

  expect place.loss_before.low < place.loss_before.high
  expect journeys.any(
    trip => (trip.shortage() else 0) > 0 and any i in 1..trip.stops.size {
      trip.stops[i - 1].leg == place.before.last()
        and trip.stops[i] == Stop { leg: place.after[0], counted: none }
    }
  )
}

test "on planned routes, it doesn't matter which uncounted scans are left out" (
  sketches: List<Sketch>,
  seed: u32,
) {
  var rng = random.new(seed), scanned = List<Journey>(), skipped = List<Journey>()
  for sketch in sketches {
    visits = sketch.visits.group_by(visit => visit.0).map((_, each) => each[0])
    trip = Sketch { ..sketch, visits }.journey()
    if visits.is_empty() or trip.arrived == 0 { continue }
    planned = Journey { ..trip, plan: visits.map(visit => Int(visit.0)) }
    var stops = List<Stop>()
    for stop in trip.stops {
      if stop.counted is not none or rng.chance(0.5) { stops.push(stop) }
    }

    scanned.push(trip)
    skipped.push(Journey { ..planned, stops })
  }

  expect Findings.of(skipped) == Findings.of(scanned)
}
