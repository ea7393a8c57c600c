import ./evidence { Evidence }
import ./examples { cartons }
import ./stretch { Stretch }

fn is_read_twice(stretches: [Stretch]) -> Bool {
  evidence = Evidence.of(stretches)
  second_reading(Reading.first(evidence)) is not none
}

test "ordinary losses need no second reading" {
  expect not is_read_twice(cartons([1], 10) + cartons([1, 2], 0) + cartons([1, 2], 100))
  expect not is_read_twice(cartons([1], 0) + cartons([1], 10, times: 1))
  expect not is_read_twice(cartons([1], 100, times: 1) + cartons([1, 2], 10))
}

test "one gutted carton doesn't hide a smaller one" {
  odd = cartons([1], 400_000, 1_000_000, times: 1) + cartons([1], 40, times: 1)
  evidence = Evidence.of(cartons([1], 5, times: 1000) + odd)
  second = second_reading(Reading.first(evidence)) else panic("there's no doubt")
  expect second.cartons[0].filter(each => each.fate is :gutted).map(each => each.sample.lost)
    == [400_000, 40]
}

// Besides the 25 that vanished, leg 1 had 20 cartons by itself, and passed 60 on to leg 2.
test "cartons that vanished partway are shared among the paths that start like theirs" {
  gone = cartons([1], 100, times: 25) + cartons([1, 2], 100, times: 10)
  whole = cartons([1], 0, times: 20) + cartons([1, 2, 3], 0, times: 50) + cartons([3], 0)
  expect shared_out(Evidence.of(gone + whole).lanes)
    == Map.of_pairs([([1], [6.25]), ([1, 2], [18.75, 10.0])])
}
