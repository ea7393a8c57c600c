import random
import ./examples { cartons, most_extra_misfit }
import ./stretch { Stretch }
import ./plain
import ./reading { Reading }

fn place_for(stretches: [Stretch]) -> Place? {
  evidence = Evidence.of(stretches)
  best_place(evidence, Explanations.of(evidence))
}

fn handover(stretches: [Stretch]) -> (Int, Int)? {
  place = try place_for(stretches)
  (try place.before.last(), try place.after.first())
}

test "no count is suggested if nothing is lost, or if each loss has one leg" {
  expect place_for([]) is none
  expect place_for(cartons([1, 2], 0)) is none
  expect place_for(cartons([1], 10) + cartons([2, 3], 0)) is none
}

test "the suggested count goes between two legs that always appear together" {
  place = place_for(cartons([1, 2, 3, 4], 10) + cartons([1], 0) + cartons([4], 0))
    else panic("there's no place")
  expect place.before == [1, 2] and place.after == [3, 4]
  expect place.loss_before.low < 0.001 and 0.1 < place.loss_before.high < 0.13
}

test "the suggested count cuts a long chain of suspects in the middle" {
  expect handover(cartons([1, 2, 3, 4, 5, 6], 10)) == (3, 4)
  expect handover(cartons([7, 8, 1, 2, 3, 4], 10) + cartons([7], 0) + cartons([8], 0)) == (2, 3)
}

test "the suggested count prefers the larger loss, and the busier handover" {
  expect handover(cartons([1, 2], 2) + cartons([3, 4], 10)) == (3, 4)
  expect handover(cartons([1, 2], 10, times: 50) + cartons([3, 4], 10)) == (1, 2)
}

test "a count at a handover is worth what it tells on all of its lanes" {
  apart = cartons([5, 6], 10, times: 30) + cartons([3], 0) + cartons([4], 0)
  expect handover(apart + cartons([1, 2, 3], 10)) == (5, 6)
  expect handover(apart + cartons([1, 2, 3], 10) + cartons([1, 2, 4], 10)) == (1, 2)
}

test "the suggested count passes over a loss that's pinned on one leg, for a smaller one" {
  pinned = cartons([1, 2], 30, times: 1000) + cartons([2], 0, times: 1000)
  expect handover(pinned + cartons([3, 4], 3)) == (3, 4)
}

test "the suggested count separates a depot from its carriers, though no two always appear together" {
  expect handover(cartons([1, 2], 10, times: 30) + cartons([1, 3], 10)) == (1, 2)
}

test "the suggested count separates cartons that vanished before a scan from those after it" {
  history = cartons([1], 100, times: 100)
    + cartons([1, 2], 100, times: 100)
    + cartons([1, 2], 0, times: 800)
  place = place_for(history) else panic("there's no place")
  expect place.before == [1] and place.loss_before.low < 0.1 and place.loss_before.high > 0.2
}

test "on a route that returns to a leg, the suggested count goes where its legs differ" {
  expect handover(cartons([1, 2, 1, 2], 10)) == (1, 2)
}

test "a carton that vanished on a route that returns to a leg still gets a count" {
  units = each(30, 1_000_000)
  expect handover(cartons([3, 1, 3], units, units, times: 1)) == (3, 1)
  expect handover(cartons([3, 1, 3, 1, 3], units, units, times: 1)) is not none
}

// Either leg may lose 10% on each of its two visits.
test "the suggested count's range allows for each leg's visits before the handover" {
  evidence = Evidence.of(cartons([1, 2, 1, 2], 19, times: 2000))
  explanations = Explanations.of(evidence)
  ranges = Doubts(evidence, explanations).running_losses([1, 2, 1, 2])
  expect ranges.map(range => (range.low.round_to(2), range.high.round_to(2)))
    == [(0.0, 0.1), (0.1, 0.1), (0.1, 0.19), (0.19, 0.19)]
}

test "no count is suggested once a second visit has shown which of two legs it is" {
  (once, twice) =
    (cartons([1, 2], 100_000, 1_000_000, 20_000), cartons([1, 2, 1], 190_000, 1_000_000, 20_000))
  expect handover(once) == (1, 2)
  expect place_for(once + twice) is none
}

// The least and the most that's lost over these legs, by explanations that give each leg its own
// rate, and that the plain fit has checked against the counts.
fn plain_range(stretches: [Stretch], legs: [Int], extra_misfit: F64) -> Range {
  Range {
    low: plain.loss_over(legs, plain.least(stretches, legs, extra_misfit)),
    high: plain.loss_over(legs, plain.most(stretches, legs, extra_misfit)),
  }
}

// The report shows rates to 0.0001.
fn Range.shows(self) -> Bool { @high - @low >= 0.0001 }

test "in the first reading, explanations disagree at the suggested count as much as is said" (
  seed: u32,
) {
  var rng = random.new(seed)
  stretches = plain.agency(edit rng).sampled(edit rng, 1000)
  singles = plain.one_by_one(stretches)

  // The plain fit takes the records as they are, with no second reading.
  evidence = Evidence.of(singles)
  said = best_place(evidence, Explanations.as_read(Reading.first(evidence))) else return
  extra_misfit = most_extra_misfit(singles)
  before = plain_range(stretches, said.before, extra_misfit)
  expect before.shows() and plain_range(stretches, said.after, extra_misfit).shows()
  expect said.loss_before.shows()
  expect before.low - 0.001 < said.loss_before.low and said.loss_before.high < before.high + 0.001
}

test "if explanations disagree on both sides of a handover, a count is suggested" (seed: u32) {
  var rng = random.new(seed)
  stretches = plain.agency(edit rng).sampled(edit rng, 1000)
  is_in_doubt = stretches.any(
    stretch => stretch.lost() > 0 and any at in 1..stretch.legs.size {
      plain_range(stretches, stretch.legs[..at], 1.9).shows()
        and plain_range(stretches, stretch.legs[at..], 1.9).shows()
    }
  )

  if is_in_doubt { expect place_for(plain.one_by_one(stretches)) is not none }
}

type Position = Int where 0 <= it < 8

test "following the suggestions finds one thief among eight legs in three counts" (
  thief: Position,
) {
  var route = List.filled_by(8, leg => leg), stretches = cartons(route, 10)
  for _ in 0..3 {
    place = place_for(stretches) else panic("there's no place")
    expect place.before + place.after == route
    for side in [place.before, place.after] {
      stretches.append(cartons(side, if side.has(thief) { 10 } else { 0 }))
      if side.has(thief) { route = side }
    }
  }

  expect route == [thief]
}
