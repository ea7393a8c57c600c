import random
import ./every_way

test "each scan takes a later place of its leg, or shares its leg's last one" {
  expect places_of([], [1, 2]) == []
  expect places_of([1, 3], [1, 2, 3]) == [0, 2]
  expect places_of([1, 1, 2, 2], [1, 2]) == [0, 0, 1, 1]
}

test "a scan by another leg, or out of order, is off plan" {
  expect places_of([1, 3], [1, 2]) is none
  expect places_of([2, 1], [1, 2]) is none
  expect places_of([1, 2, 1], [1, 2]) is none
}

test "the most places are filled, and then each scan goes earliest" {
  expect places_of([2], [2, 3, 2]) == [0]
  expect places_of([2, 2], [2, 3, 2]) == [0, 2]
  expect places_of([2, 2, 2], [2, 3, 2]) == [0, 0, 2]
  expect places_of([2, 2, 3, 2], [2, 3, 2]) == [0, 0, 1, 2]

  // Leg 1 could fill both of its places, but leg 2 would then fill only one of its four.
  expect places_of([1, 1, 2, 2, 2], [1, 2, 3, 2, 3, 2, 1, 2]) == [0, 0, 1, 3, 5]
}

// Every list of legs 1 to 3, up to this size.
fn lists_up_to(size: Int) -> List<List<Int>> {
  var lists: List<List<Int>> = [[]]
  if size == 0 { return lists }
  for rest in lists_up_to(size - 1) {
    for leg in 1..=3 { lists.push([leg] + rest) }
  }

  lists
}

test "on every short route, the places are the best of all the ways" {
  for plan in lists_up_to(6).filter(legs => is_plan(legs)) {
    for scans in lists_up_to(5) {
      expect places_of(scans, plan) == every_way.best_way(scans, plan)
    }
  }
}

test "on a long route whose legs scan once, often or never, the places are the best way" (
  seed: u32,
) {
  var rng = random.new(seed), plan = List.filled_by(14, _ => rng.between(1, 4))
  plan.dedup()
  scans = plan.flat_map(leg => List.filled([0, 0, 1, 2][rng.below(4)], leg))
  expect places_of(scans, plan) == every_way.best_way(scans, plan)
}
