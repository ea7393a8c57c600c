import ./examples { cartons }

test "ordinary losses need no second reading" {
  expect reread(Evidence.of(cartons([1], 10) + cartons([1, 2], 0) + cartons([1, 2], 100))) is none
  expect reread(Evidence.of(cartons([1], 0) + cartons([1], 10, times: 1))) is none
  expect reread(Evidence.of(cartons([1], 100, times: 1) + cartons([1, 2], 10))) is none
}

test "one gutted carton doesn't hide a smaller one" {
  odd = cartons([1], 400_000, 1_000_000, times: 1) + cartons([1], 40, times: 1)
  second = reread(Evidence.of(cartons([1], 5, times: 1000) + odd)) else panic("there's no doubt")
  expect second.lanes[0].samples.filter(each => each.is_gutted).map(each => each.lost)
    == [400_000, 40]
}

// Besides the 25 that vanished, leg 1 had 20 cartons by itself, and passed 60 on to leg 2.
test "cartons that vanished partway are shared among the paths that start like theirs" {
  gone = cartons([1], 100, times: 25) + cartons([1, 2], 100, times: 10)
  whole = cartons([1], 0, times: 20) + cartons([1, 2, 3], 0, times: 50) + cartons([3], 0)
  expect shared_out(Evidence.of(gone + whole).lanes)
    == Map.of_pairs([([1], [6.25]), ([1, 2], [18.75, 10.0])])
}
