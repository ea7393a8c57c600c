fn carton(counts: [Units?], arrived: Units?) -> Journey {
  var stops = List<Stop>()
  for i, counted in counts { stops.push(Stop { leg: i + 1, counted }) }
  Journey { sent: 100, stops, arrived }
}

test "without a count on the way, the whole route shares the shortage" {
  expect carton([none, none], 90).stretches() == [Stretch { legs: [1, 2], entered: 100, left: 90 }]
}

test "a count cuts the route just before the leg that made it" {
  expect carton([none, 97, none, 97], 90).stretches() == [
    Stretch { legs: [1], entered: 100, left: 97 },
    Stretch { legs: [2, 3], entered: 97, left: 97 },
    Stretch { legs: [4], entered: 97, left: 90 },
  ]
}

test "what's missing when the first leg takes over is no leg's loss" {
  expect carton([95], 95).stretches()
    == [Stretch { legs: [], entered: 100, left: 95 }, Stretch { legs: [1], entered: 95, left: 95 }]
}

test "a traveling shipment has no shortage, even if it was counted short" {
  traveling = carton([none, 60], none)
  expect traveling.shortage() is none and traveling.stretches().is_empty()
  expect carton([none, 60], 0).shortage() == 100
}

test "a shipment can't gain units" {
  expect carton([100, none, 100], 100).is_possible()
  expect not carton([], 101).is_possible()
  expect not carton([101], none).is_possible()
  expect not carton([90, none, 91], none).is_possible()
  expect not carton([90, none], 91).is_possible()
}
