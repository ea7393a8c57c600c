import ./examples { cartons }

test "legs that always appear together are one group, in whatever order they come" {
  evidence = Evidence.of(cartons([3, 1, 2], 5) + cartons([1, 3, 4], 0) + cartons([2], 0))
  expect evidence.groups == [[1, 3], [2], [4]]
}

test "one stretch that has a leg without the other tells them apart" {
  expect Evidence.of(cartons([1, 2], 5) + cartons([2], 0, times: 1)).groups == [[1], [2]]
}

test "legs stay together even if one is visited more often" {
  expect Evidence.of(cartons([1, 2, 1], 5) + cartons([1, 2], 1)).groups == [[1, 2]]
}

test "an empty carton and a stretch without legs are no evidence" {
  evidence = Evidence.of(cartons([1, 2], 5) + cartons([2, 3], 0, entered: 0) + cartons([], 7))
  expect evidence.groups == [[1, 2]] and evidence.lanes.size == 1
}

test "stretches on one lane are pooled, even if a leg recorded custody twice" {
  [lane] = Evidence.of(cartons([1, 2], 5) + cartons([1, 1, 2], 1)).lanes else panic("not one lane")
  expect lane.legs == [1, 2] and lane.entered() == 4000 and lane.lost() == 120
}
