import random
import ./examples { cartons, most_extra_misfit, trips }
import ./findings { stretches_of }
import ./journey { Journey, Stop, Units }
import ./stretch { Stretch }
import ./plain

fn estimates(stretches: [Stretch]) -> List<Estimate> {
  Explanations.of(Evidence.of(stretches)).estimates
}

// The likelihood interval for 100 in 1,000 is 0.0824 to 0.1196, and for 0 it ends at 0.00192.
test "with one leg and single units, the range is the textbook one" {
  [lossy] = estimates(cartons([1], 1, 1, times: 100) + cartons([1], 0, 1, times: 900))
    else panic("not one group")
  expect 0.0820 < lossy.low < 0.0825 and 0.1195 < lossy.high < 0.1201
  expect 0.00191 < estimates(cartons([1], 0, 1, times: 1000))[0].high < 0.00197
}

// The likelihood interval for 20 in 200 is 0.0636 to 0.1465, and for 0 in 3 it ends at 0.473.
test "whole cartons count as one event each, so a few clean ones say little about another leg" {
  astray = cartons([1], 100, times: 20) + cartons([1], 0, times: 180)
  [lossy, clean] = estimates(astray + cartons([2], 0, times: 3)) else panic("not two groups")
  expect 0.0626 < lossy.low < 0.0637 and 0.1465 < lossy.high < 0.1476 and 0.472 < clean.high < 0.483
}

test "a shared leg isn't certain to be at fault until its partners are cleared" {
  lossy = cartons([1, 2], 10) + cartons([1, 3], 10)
  for estimate in estimates(lossy) { expect estimate.low == 0.0 and estimate.high > 0.1 }

  cleared = estimates(lossy + cartons([2], 0) + cartons([3], 0))
  expect cleared[0].low > 0.08 and cleared[1].high < 0.01 and cleared[2].high < 0.01
}

// Leg 2 alone explains both lanes, by losing 10% on each visit.
test "a leg isn't blamed for what one of a group may have lost on its second visit" {
  [pair, third] = estimates(cartons([1, 2], 10, times: 200) + cartons([2, 1, 2, 3], 19, times: 200))
    else panic("not two groups")
  expect third.low == 0.0 and pair.low < 0.1 < pair.high
}

test "a group's range allows for the loss being on its most visited leg, or its least" {
  [pair] = estimates(cartons([1, 2, 1], 19, times: 2000)) else panic("not one group")
  expect pair.rate.is_near(0.1, 0.0001) and 0.098 < pair.low < 0.1 and 0.19 < pair.high < 0.195
}

test "one small clean carton doesn't clear a leg" {
  expect estimates(cartons([1, 2], 10) + cartons([2], 0, entered: 1, times: 1))[0].low == 0.0
}

test "one vanished carton isn't conclusive, however steady the losses are elsewhere" {
  vanished =
    cartons([1, 2], 100, times: 1) + cartons([1, 2], 0, times: 2) + cartons([2], 0, times: 3)
  expect estimates(vanished + cartons([3], 1, times: 1000))[0].low == 0.0
}

test "one vanished carton isn't conclusive, however seldom its route is taken" {
  clean = cartons([1], 0, times: 300) + cartons([2], 0, times: 600)
  for estimate in estimates(clean + cartons([1, 2], 100, times: 1)) { expect estimate.low == 0.0 }
}

test "one vanished pallet isn't conclusive, however many small cartons went the same way" {
  small = cartons([1], 0, 10, 1000) + cartons([2], 0, 10, 2000) + cartons([1, 2], 0, 10, 1000)
  for estimate in estimates(small + cartons([1, 2], 5000, 5000, 1)) { expect estimate.low == 0.0 }
}

fn any_route(edit rng: random.Rng) -> List<Int> { rng.sample([0, 1, 2, 3, 4], rng.between(1, 3)) }
fn any_size(edit rng: random.Rng) -> Int { [1, 10, 100, 5000, 1_000_000][rng.below(5)] }

// A leg that has safely carried four times as many cartons is at most four times less likely to
// have lost it, which is far from ruling it out.
test "one loss doesn't convict a leg while another on its route is about as likely" (seed: u32) {
  var rng = random.new(seed)
  for _ in 0..20 {
    var clean = List<Stretch>()
    for _ in 0..rng.between(2, 8) {
      clean.append(cartons(any_route(edit rng), 0, any_size(edit rng), rng.between(1, 500)))
    }

    (route, units) = (any_route(edit rng), any_size(edit rng))
    steady_elsewhere = cartons([5], 1, times: [0, 1000][rng.below(2)])
    evidence = Evidence.of(clean + cartons(route, units, units, times: 1) + steady_elsewhere)
    carried = List.filled_by(6, leg => clean.count(each => each.legs.has(leg)))
    for group, estimate in Explanations.of(evidence).estimates {
      legs = evidence.groups[group]
      is_in_doubt =
        route.any(other => not legs.has(other) and carried[other] <= 4 * carried[legs[0]])
      if is_in_doubt and legs != [5] { expect estimate.low == 0.0 }
    }
  }
}

// The plain version, which tries every pair of rates in steps of 0.002 and keeps those that stand.
test "the ranges of two legs agree with a search of every pair of rates" {
  (alone, paired) = each((2, 12), (9, 4), (0, 7))
  fits = List.filled_by(200 * 200, i => {
    (a, b) = (0.002 * F64(i / 200) + 1e-9, 0.002 * F64(i % 200) + 1e-9)
    (a, b, log_likelihood(alone, a) + log_likelihood(paired, 1.0 - (1.0 - a) * (1.0 - b)))
  })

  top = fits.max_by(fit => fit.2) else panic("the grid isn't empty")
  standing = fits.filter(fit => fit.2 >= top.2 - 1.92)
  found = estimates(singles([1], alone) + singles([2, 1], paired))
  for leg, rates in [standing.map(fit => fit.0), standing.map(fit => fit.1)] {
    expect found[leg].rate.is_near([top.0, top.1][leg], 0.004)
    expect found[leg].low.is_near(rates.min() else -1.0, 0.004)
    expect found[leg].high.is_near(rates.max() else -1.0, 0.004)
  }
}

fn singles(legs: [Int], lost: Int) -> List<Stretch> {
  cartons(legs, 1, 1, times: lost) + cartons(legs, 0, 1, times: 100 - lost)
}

fn log_likelihood(lost: Int, rate: F64) -> F64 {
  F64(lost) * rate.ln() + F64(100 - lost) * (1.0 - rate).ln()
}

test "a range is that of the explanations which give each leg its own rate" (seed: u32) {
  var rng = random.new(seed)
  stretches = plain.agency(edit rng).sampled(edit rng, 200)
  singles = plain.one_by_one(stretches)
  (evidence, extra) = (Evidence.of(singles), most_extra_misfit(singles))
  both_readings = Explanations.of(evidence).estimates
  for group, estimate in Explanations.as_read(Reading.first(evidence)).estimates {
    legs = evidence.groups[group]

    // It leaves out none that fits.
    expect estimate.low <= plain.loss_over(legs, plain.least(stretches, legs, 1.9))
    expect estimate.high >= plain.loss_over(legs, plain.most(stretches, legs, 1.9))

    // The plain fit knows no second reading, which can only widen it.
    expect both_readings[group].low <= estimate.low and estimate.high <= both_readings[group].high

    // It's hardly wider than they are.
    expect estimate.low > plain.loss_over(legs, plain.least(stretches, legs, extra)) - 0.01
    expect estimate.high < plain.loss_over(legs, plain.most(stretches, legs, extra)) + 0.01
  }
}

// The suggested count compares these, so one that was only near the edge would make up a doubt.
test "the explanations that blame a leg least and most really fit" (seed: u32) {
  var rng = random.new(seed)
  agency = plain.agency(edit rng)
  history = agency.expected(1_000_000).flat_map(stretch => List.filled(100, stretch))
  ceiling = plain.misfit(history, agency.rates) + most_extra_misfit(history) + 0.01
  found = Explanations.of(Evidence.of(history))
  for extremes in found.extremes {
    for hazards in [extremes.least, extremes.most] {
      // Any one leg of an unknown may have all of its loss.
      var rates = List.filled(plain.leg_count, 0.0)
      for unknown, legs in found.unknowns {
        rates[legs[rng.below(legs.size)]] = 1.0 - (-hazards[unknown]).exp()
      }

      expect plain.misfit(history, rates) <= ceiling
    }
  }
}

test "if each leg loses just its own rate, no range leaves that out" (seed: u32) {
  var rng = random.new(seed)
  agency = plain.agency(edit rng)
  evidence = Evidence.of(agency.expected(1_000_000).flat_map(stretch => List.filled(500, stretch)))
  for group, estimate in Explanations.of(evidence).estimates {
    expect estimate.low <= plain.loss_over(evidence.groups[group], agency.rates) <= estimate.high
  }
}

test "with groups and second visits too, the range holds the true rate 19 times in 20" {
  var rng = random.new(1), ranges = 0, misses = 0, several = 0, uneven = 0
  for _ in 0..300 {
    agency = plain.agency(edit rng)
    evidence =
      Evidence.of(List.filled_by(30, _ => agency.sampled(edit rng, 40)).flat_map(all => all))
    found = Explanations.of(evidence)
    for group, legs in evidence.groups {
      estimate = found.estimates[group]
      ranges += 1
      if not (estimate.low <= plain.loss_over(legs, agency.rates) <= estimate.high) { misses += 1 }
      if legs.size > 1 { several += 1 }
      if not found.unknowns.has(legs) { uneven += 1 }
    }
  }

  expect misses * 20 <= ranges
  expect several > 200 and uneven > 100
}

// Three depots and four carriers, of which each carton takes one of each or just a carrier.
fn simulated(edit rng: random.Rng, rates: [F64], handful: Int) -> List<Stretch> {
  List.filled_by(400, _ => {
    carrier = 3 + rng.below(4)
    legs: List<Int> = if rng.chance(0.2) { [carrier] } else { [rng.below(3), carrier] }
    var left = 40
    for leg in legs {
      for _ in 0..left / handful {
        if rng.chance(rates[leg]) { left -= handful }
      }
    }

    Stretch { legs, entered: 40, left }
  })
}

test "the range holds the true rate 19 times in 20, whether units go singly or by the carton" {
  (rates, handful) = ([0.01, 0.0, 0.15, 0.02, 0.0, 0.04, 0.01], each(1, 8, 40))
  var rng = random.new(handful), misses = 0, width = 0.0
  for _ in 0..100 {
    for leg, estimate in estimates(simulated(edit rng, rates, handful)) {
      if not (estimate.low <= rates[leg] <= estimate.high) { misses += 1 }
      width += (estimate.high - estimate.low) / 700.0
    }
  }

  expect misses <= 35
  expect width < 0.02 * F64(handful).sqrt()
}

// ## Histories that strain the search

// Mixes the tiny with the huge, and clean cartons with empty ones, to strain the arithmetic.
fn extreme_history(edit rng: random.Rng) -> List<Journey> {
  var history = List<Journey>()
  leg_count = rng.between(1, 12)
  for _ in 0..rng.between(1, 15) {
    legs = List.filled_by(rng.between(1, 6), _ => rng.below(leg_count))
    sent = [1, 2, 100, 1_000_000][rng.below(4)]
    lost = [0, 1, sent / 10, rng.below(sent), sent - 1, sent][rng.below(6)]
    history.append(trips(legs, sent - lost, [1, 1, 3, 1000][rng.below(4)], sent))
  }

  history
}

// The same trip, if some of its legs scanned again and counted.
fn with_recounts(trip: Journey, edit rng: random.Rng) -> Journey {
  var stops = List<Stop>(), latest = trip.sent
  least = max(1, trip.arrived else 0)
  for stop in trip.stops {
    stops.push(stop)
    while rng.chance(0.3) {
      latest = [latest, least, rng.between(least, latest)][rng.below(3)]
      stops.push(Stop { leg: stop.leg, counted: latest })
    }
  }

  Journey { ..trip, stops }
}

// Besides extreme counts, this has recounts, more small cartons, and routes that start alike or are
// the same, which call for a second reading.
fn recounted_history(edit rng: random.Rng) -> List<Journey> {
  var history = List<Journey>(), kinds = List<Journey>()
  leg_count = rng.between(1, 10)
  recounting = [0.0, 0.5, 1.0][rng.below(3)]
  for _ in 0..rng.between(1, 20) {
    var legs = List.filled_by(rng.between(1, 6), _ => rng.below(leg_count))
    if not kinds.is_empty() and rng.chance(0.6) {
      earlier = kinds[rng.below(kinds.size)].scans()
      legs = earlier[..rng.between(1, earlier.size)]
    }

    sent = [1, 2, 3, 10, 100, 100, 5000, 1_000_000][rng.below(8)]
    lost = [0, 0, 1, sent / 10, rng.below(sent), sent - 1, sent, sent][rng.below(8)]
    var kind = trips(legs, sent - lost, 1, sent)[0]
    if rng.chance(recounting) { kind = with_recounts(kind, edit rng) }
    kinds.push(kind)
    history.append(List.filled([1, 1, 3, 30, 1000][rng.below(5)], kind))
  }

  history
}

fn check_search_ends(history: [Journey]) {
  for estimate in estimates(stretches_of(history)) {
    expect 0.0 <= estimate.low <= estimate.rate <= estimate.high <= 1.0
  }
}

test "with extreme counts, every search ends with the rate inside its range" (seed: u32) {
  var rng = random.new(seed)
  check_search_ends(extreme_history(edit rng))
}

test "with recounts and second readings, every search ends with the rate inside its range" (
  seed: u32,
) {
  var rng = random.new(seed)
  check_search_ends(recounted_history(edit rng))
}

// The next two tests draw histories that once jammed. Each seed comes with the units that its
// history lost, so that a change to the draws can't quietly swap that for another.
fn units_lost_in(history: [Journey]) -> Int { stretches_of(history).sum(each => each.lost()) }

// A search began from the middle for another group's ceiling.
test "the search ends when groups have very different scatter" {
  (seed, lost) = each(
    (2783, 1_000_999_001),
    (33110, 1_001_992_733),
    (89051, 1_001_788_282),
    (143992, 194_393_535),
    (247220, 835_739_006),
    (247850, 1_725_900_007),
    (251796, 248_024),
  )
  var rng = random.new(seed)
  history = extreme_history(edit rng)
  expect units_lost_in(history) == lost
  check_search_ends(history)
}

// A search came within a rounding error of where a recount moves to the end of its visit.
test "the search ends when recounts found nearly everything gone" {
  (seed, lost) = each((2076481337, 1_000_043_000), (3273064748, 4_007_316))
  var rng = random.new(seed)
  history = recounted_history(edit rng)
  expect units_lost_in(history) == lost
  check_search_ends(history)
}

// Leg 0 is followed by a leg of that route's own, which recounts at some point in its visit.
test "a leg is never certain while the next could have lost it all before its recount" (seed: u32) {
  var rng = random.new(seed), history = List<Journey>()
  for route, alike in extreme_history(edit rng).chunks_by(trip => trip) {
    (like, stand_in) = (alike[0], 100 + route)
    counted = Units(rng.between(max(1, like.arrived else 0), like.sent))
    start: List<Stop> = [Stop { leg: 0 }, Stop { leg: stand_in }, Stop { leg: stand_in, counted }]
    stops = start + like.stops.filter(stop => stop.leg != 0)
    history.append(List.filled(alike.size, Journey { ..like, stops }))
  }

  stretches = stretches_of(history)
  expect estimates(stretches)[0].low == 0.0 or Evidence.of(stretches).groups[0] != [0]
}

// On each route, leg 0 is followed by a leg of that route's own, which could have lost what 0 did.
test "a leg is never certain while others could stand in for it" (seed: u32) {
  var rng = random.new(seed), stand_ins = Map<List<Int>, Int>()
  var history = extreme_history(edit rng)
  for edit trip in history {
    stand_in = stand_ins.get_or_insert(trip.scans(), 100 + stand_ins.size)
    trip.stops = trip.stops.flat_map(stop => {
      followed: List<Stop> = if stop.leg == 0 { [stop, Stop { leg: stand_in }] } else { [stop] }
      followed
    })
  }

  evidence = Evidence.of(stretches_of(history))
  if evidence.groups.first() == [0] { expect Explanations.of(evidence).estimates[0].low == 0.0 }
}

// The preference for the least loss grows with the units, and once ruled the carriers out.
test "a shared depot isn't certain, however many carriers and units it has" {
  stretches = List.filled_by(100, carrier => cartons([0, carrier + 1], 500_000, 1_000_000, 1000))
  expect estimates(stretches.flat_map(lane => lane))[0].low == 0.0
}
