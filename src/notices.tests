// Which legs the findings would send a notice to, with an allowance of 2%.
import random
import ./examples { harbor, north, swift, trips }
import ./findings { Findings, Suspect }
import ./journey { Journey, Stop, Units }

// Cartons of 100 that North scanned, and Swift counted as it took over.
fn counted_by_swift(counted: Int, arrived: Int, times: Int) -> List<Journey> {
  stops: List<Stop> = [Stop { leg: north }, Stop { leg: swift, counted: Units(counted) }]
  List.filled(times, Journey { sent: 100, stops, arrived: Units(arrived) })
}

fn Findings.listed(self) -> List<Int> {
  @ranking.filter(each => each.legs.size == 1 and each.low > 0.02).map(each => each.legs[0])
}

fn Findings.entry(self, leg: Int) -> Suspect {
  @ranking.first_where(suspect => suspect.legs.has(leg)) else panic("the leg has no evidence")
}

// ## Cartons that vanish

test "a carton that vanishes partway doesn't show who took units from the others" {
  vanished = each(trips([north], 0, times: 1), counted_by_swift(0, 0, times: 1))
  history = trips([north, swift], 90, times: 99) + vanished
  found = Findings.of(history)
  expect found.listed() == [] and found.entry(swift).high >= 0.1 and found.units_lost == 1090
  expect Findings.of(history + counted_by_swift(100, 90, times: 10)).listed() == [swift]
}

test "a carton that vanishes partway through its plan doesn't show who took from the others" {
  plan: List<Int> = [north, swift, harbor]
  planned =
    (trips(plan, 90, times: 99) + trips([north], 0, times: 1)).map(trip => Journey { ..trip, plan })
  found = Findings.of(trips([north], 100, times: 100) + planned)
  expect found.listed() == [] and found.entry(harbor).high >= 0.1
}

test "cartons that vanish partway don't show who lost those that vanished later" {
  early = each(trips([north], 0, times: 10), counted_by_swift(0, 0, times: 10))
  found = Findings.of(early + trips([north, swift], 0, 100) + trips([north, swift], 100, 890))
  expect found.listed() == [] and found.entry(swift).high >= 0.1
  expect found.entry(north).low > 0
}

test "a leg is listed if many cartons vanish before the next leg scans them" {
  found = Findings.of(trips([north], 0, 20) + trips([north, swift], 100, 180))
  expect found.listed() == [north] and found.entry(swift).low == 0
}

// Those that vanished on North's own route may have been going on to Swift, whatever was planned.
test "a leg that loses whole cartons is hard to convict if a busier route starts with it" {
  own = trips([north], 0, times: 20) + trips([north], 100, times: 80)
  busier = trips([north, swift], 0, times: 200) + trips([north, swift], 100, times: 800)
  found = Findings.of(own + busier)
  expect found.listed() == [] and found.entry(north).rate == 0.2
  expect found.entry(north).low == 0.0114
  expect Findings.of((own + busier).map(trip => Journey { ..trip, plan: trip.scans() })) == found
}

test "a leg is listed for whole cartons if its partner only takes handfuls when it's alone" {
  shared = trips([north, swift], 0, times: 20) + trips([north, swift], 90, times: 80)
  found = Findings.of(trips([swift], 90, times: 100) + shared)
  expect found.listed() == [north, swift]
  expect found.entry(north).rate == 0.2 and found.entry(swift).rate == 0.1
}

// Harbor takes 5% on a busy route.
fn busy_and_quiet() -> List<Journey> {
  trips([harbor, swift], 95, times: 1000)
    + trips([north, swift], 100, times: 20)
    + trips([north], 100, times: 20)
}

test "a vanished carton doesn't move a busy route's losses onto a clean leg" {
  found = Findings.of(busy_and_quiet() + trips([north, swift], 0, times: 1))
  expect found.listed() == [harbor] and found.entry(swift).low == 0
  expect found.entry(harbor).low <= 0.05 <= found.entry(harbor).high
}

// One in a hundred of Swift's cartons of 10 vanishes, with North or without.
fn small_ones_vanish() -> List<Journey> {
  trips([swift], 10, 990, sent: 10)
    + trips([swift], 0, 10, sent: 10)
    + trips([north, swift], 10, 495, sent: 10)
    + trips([north, swift], 0, 5, sent: 10)
}

test "a large carton that vanishes is one lost carton, like the small ones" {
  found = Findings.of(small_ones_vanish() + trips([north, swift], 0, times: 1, sent: 1000))
  expect found.listed() == [] and found.entry(north).low == 0
}

test "a large carton that vanishes doesn't add to steady losses as thousands of units" {
  steady = trips([north], 99, 500) + trips([swift], 99, 1500) + trips([north, swift], 98, 500)
  expect Findings.of(steady + trips([north, swift], 0, times: 1, sent: 5000)).listed() == []
}

test "a leg that the counts convict is listed, whether it takes handfuls or whole cartons" {
  history = each(
    trips([north], 100, 100) + trips([north, swift], 100, 80) + trips([north, swift], 0, 20),
    trips([swift], 90, 100)
      + trips([north, swift], 1, 90, sent: 1)
      + trips([north, swift], 0, 10, sent: 1),
  )

  found = Findings.of(history)
  expect found.listed() == [swift] and found.entry(north).low == 0
}

// Swift takes each unit with a chance of a half, and so empties a quarter of the cartons of 2.
test "small cartons that a leg empties unit by unit aren't blamed on its partner" {
  small = trips([north, swift], 2, 100, sent: 2)
    + trips([north, swift], 1, 200, sent: 2)
    + trips([north, swift], 0, 100, sent: 2)
  found = Findings.of(trips([swift], 50, times: 100) + small)
  expect found.listed() == [swift] and found.entry(north).low == 0
  expect found.entry(swift).low < 0.5 < found.entry(swift).high

  expect Findings.of(small).entry(swift).rate == 0.5
  expect Findings.of(trips([swift], 50, 100) + trips([north, swift], 0, times: 1, sent: 2)).listed()
    == [swift]
}

// ## Cartons that arrive nearly empty

test "a gutted carton doesn't move a busy route's losses onto a clean leg" {
  found = Findings.of(busy_and_quiet() + trips([north, swift], each(1, 30, 60, 90), times: 1))
  expect found.entry(swift).low == 0 and found.entry(harbor).high >= 0.05
}

test "a large carton that's gutted doesn't convict a leg" {
  more = trips([swift], 10, 4950, sent: 10) + trips([swift], 0, 50, sent: 10)
  history = each(small_ones_vanish(), small_ones_vanish() + more)
  expect Findings.of(history + trips([north, swift], 1, times: 1, sent: 1000)).entry(north).low == 0
}

test "a leg that guts cartons is still listed" {
  gutted = trips([north], 100, 100) + trips([north, swift], 100, 80) + trips([north, swift], 30, 20)
  found = Findings.of(gutted + trips([harbor], 95, times: each(10, 1000)))
  expect found.listed().has(swift) and found.entry(north).low == 0
}

// ## Counts on a second scan

// Ten cartons of 100 that Swift scanned twice, and counted the second time.
fn recounted(before: [Int], counted: Int, after: [Int], arrived: Int) -> List<Journey> {
  stops = before.map(leg => Stop { leg })
    + [Stop { leg: swift }, Stop { leg: swift, counted: Units(counted) }]
    + after.map(leg => Stop { leg })
  List.filled(10, Journey { sent: 100, stops, arrived: Units(arrived) })
}

test "a count on a second scan clears the earlier legs of what it found" {
  alone = trips([swift], 100, times: each(10, 0))
  found = Findings.of(alone + recounted([north], 100, [], 90))
  expect found.listed() == [swift] and found.entry(north).low == 0
  expect not Findings.of(alone + recounted([north], 99, [], 90)).listed().has(north)
}

test "a count on a second scan clears the earlier legs even if the carton then vanishes" {
  found = Findings.of(trips([swift], 100, times: 10) + recounted([north], 100, [], 0))
  expect found.listed() == [swift] and found.entry(north).rate == 0
  expect found.entry(north).high < 0.25
}

test "what a recount found missing from a carton that then vanished convicts nobody" {
  gone = recounted([north], each(1, 30, 90), [], 0)[..1]
  found = Findings.of(busy_and_quiet() + gone)
  expect found.entry(harbor).high >= 0.05 and not found.listed().has(swift)

  // The carton did vanish after the count, when only Swift had it.
  expect found.entry(swift).low <= 0.0001
}

test "what a recount found missing may be the earlier legs' or the counting leg's" {
  found = Findings.of(recounted([north], 90, [], 90))
  expect found.listed() == [] and found.entry(north).legs == [north, swift]

  for (clean, guilty) in [(north, swift), (swift, north)] {
    expect Findings.of(trips([clean], 100, 100) + recounted([north], 90, [], 90)).listed()
      == [guilty]
  }
}

test "what a recount found missing isn't a later leg's" {
  found = Findings.of(trips([swift], 100, times: 10) + recounted([], 90, [harbor], 90))
  expect found.listed() == [swift] and found.entry(harbor).low == 0
}

// ## Made-up agencies

const leg_count = 4

// The chance that a leg takes any one unit, and the chance that it loses the whole carton.
data Habit { takes: F64 = 0.0, loses: F64 = 0.0 }

fn Habit.rate(self) -> F64 { 1.0 - (1.0 - @takes) * (1.0 - @loses) }

// A leg's id is its position in `habits`. Those in `recounters` scan again and count, either before
// they lose anything or afterwards. Those in `keepers` keep the cartons that they lose, which then
// get no more scans. The others pass them on empty.
data Agency {
  routes: List<List<Int>>,
  habits: List<Habit>,
  sizes: List<Int>,
  recounters: List<Int> = [],
  keepers: List<Int> = [],
}

fn any_agency(edit rng: random.Rng, sizes: [Int]) -> Agency {
  Agency {
    routes: List.filled_by(rng.between(2, 6), _ => rng.sample([0, 1, 2, 3], rng.between(1, 3))),
    habits: List.filled_by(leg_count, _ => Habit {
      takes: [0.0, 0.0, 0.01, 0.1][rng.below(4)],
      loses: [0.0, 0.0, 0.01, 0.1][rng.below(4)],
    }),
    sizes,
  }
}

// The units that are left after one visit. It skips ahead to each unit that's taken.
fn Habit.leaves(self, units: Int, edit rng: random.Rng) -> Int {
  if rng.chance(@loses) { return 0 }
  if @takes == 0.0 { return units }
  var left = units, passed = 0.0
  loop {
    passed += ((1.0 - rng.float()).ln() / (1.0 - @takes).ln()).floor() + 1.0
    if passed > F64(units) { return left }
    left -= 1
  }
}

fn Agency.trip(self, route: [Int], edit rng: random.Rng) -> Journey {
  sent = @sizes[rng.below(@sizes.size)]
  var left = sent, stops = List<Stop>()
  for leg in route {
    stops.push(Stop { leg })
    found = left
    left = @habits[leg].leaves(left, edit rng)
    if left == 0 and @keepers.has(leg) { break }
    if @recounters.has(leg) {
      // When it counts depends on the route, so no one share of its loss comes before the count.
      stops.push(Stop { leg, counted: Units(if route.size % 2 == 0 { found } else { left }) })
    }
  }

  Journey { sent: Units(sent), stops, arrived: Units(left) }
}

fn Agency.history(self, edit rng: random.Rng) -> List<Journey> {
  @routes.flat_map(route => List.filled_by(300, _ => @trip(route, edit rng)))
}

// Each end of a 95% range may miss 1 time in 40, and this allows a little for chance. A leg that
// loses 10% on a route of its own has to be listed, or the widest ranges would pass.
fn check_ranges(draw: fn(edit random.Rng) -> Agency) {
  var rng = random.new(1), ranges = 0, too_high = 0, too_low = 0, convicted = 0, let_off = 0
  for _ in 0..150 {
    agency = draw(edit rng)
    found = Findings.of(agency.history(edit rng))
    for suspect in found.ranking {
      [leg] = suspect.legs else continue
      rate = findings.rounded(agency.habits[leg].rate())
      ranges += 1
      if suspect.low > rate { too_high += 1 }
      if suspect.high < rate { too_low += 1 }
      if rate >= 0.1 and agency.routes.has([leg]) {
        convicted += 1
        if not found.listed().has(leg) { let_off += 1 }
      }
    }
  }

  expect too_high * 30 <= ranges and too_low * 30 <= ranges
  expect convicted > 30 and let_off * 20 <= convicted
}

test "ranges hold the true rate when legs lose both ways, whatever the cartons' sizes" {
  sizes: List<Int> =
    each([100], [1, 2, 3], [1, 2, 100], [20, 20, 20, 100, 500], List.filled(49, 10) + [1000])
  check_ranges(rng => any_agency(edit rng, sizes))
}

test "ranges hold the true rate when legs count partway through their visits" {
  check_ranges(rng => {
    var agency = any_agency(edit rng, [100])
    for edit habit in agency.habits { habit.loses = 0.0 }
    Agency { ..agency, recounters: [0, 1] }
  })
}

test "ranges hold the true rate when a carton's scans may stop where it vanished" {
  keepers: List<Int> = each([0, 1, 2, 3], [1, 3])
  recounters: List<Int> = each([], [0, 1])
  check_ranges(rng => Agency { ..any_agency(edit rng, [100]), keepers, recounters })
}

// The legs lose different shares of different cartons, so the routes alone would mislead.
test "a leg is never blamed if every carton was as full after it as before" (seed: u32) {
  var rng = random.new(seed), history = List<Journey>()
  for _ in 0..rng.between(1, 6) {
    var left = 100, stops = List<Stop>()
    for leg in rng.sample([0, 1, 2, 3], rng.between(1, 3)) {
      // Leg 0 loses nothing, and a count on each side of it shows that.
      if leg == 0 and stops.last() is some(last) {
        stops.push(Stop { leg: last.leg, counted: Units(left) })
      }

      follows = stops.last()?.leg == 0
      stops.push(Stop { leg })
      if follows { stops.push(Stop { leg, counted: Units(left) }) }
      if leg != 0 { left -= [0, left / 10, left / 2, left][rng.below(4)] }
    }

    history.append(List.filled(rng.between(1, 50), Journey {
      sent: 100,
      stops,
      arrived: Units(left),
    }))
  }

  for suspect in Findings.of(history).ranking {
    if suspect.legs.has(0) { expect suspect.low == 0 and suspect.rate == 0 }
  }
}

test "the size of a carton that vanishes changes no rate or range" (seed: u32) {
  var rng = random.new(seed)
  agency = any_agency(edit rng, [50, 100])
  history = agency.history(edit rng) + trips(agency.routes[0], 0, times: 1)
  resized = history.map(trip => if trip.arrived == 0 {
    Journey { ..trip, sent: [50, 5000, 1_000_000][rng.below(3)] }
  } else {
    trip
  })

  (before, after) = (Findings.of(history), Findings.of(resized))
  for one in before.ranking {
    other = after.entry(one.legs[0])
    expect (one.rate, one.low, one.high) == (other.rate, other.low, other.high)
  }
}

// The extra carton takes a route that 300 others took, so by itself it can add little to any rate.
fn check_one_more(seed: Int, one_more: fn([Int], edit random.Rng) -> List<Journey>) {
  var rng = random.new(seed)
  var agency = any_agency(edit rng, [100])
  for edit habit in agency.habits { habit.loses = 0.0 }
  (history, route) = (agency.history(edit rng), agency.routes[0])
  (before, after) = (Findings.of(history), Findings.of(history + one_more(route, edit rng)))
  for suspect in after.ranking {
    earlier = before.entry(suspect.legs[0])
    expect suspect.low <= earlier.low + 0.005 and suspect.high >= earlier.high - 0.005
  }
}

test "one vanished carton moves no other carton's losses onto a leg, or off it" (seed: u32) {
  check_one_more(seed, (route, rng) => {
    trips(route[..rng.between(1, route.size)], 0, times: 1, sent: [100, 5000][rng.below(2)])
  })
}

test "one carton of any size that loses half or more moves no other carton's losses" (seed: u32) {
  check_one_more(seed, (route, rng) => {
    sent = [100, 5000, 1_000_000][rng.below(3)]
    trips(route, rng.between(1, sent / 2), times: 1, sent: sent)
  })
}
