fn carton(counts: [Units?], arrived: Units?) -> Journey {
  var stops = List<Stop>()
  for i, counted in counts { stops.push(Stop { leg: i + 1, counted }) }
  Journey { sent: 100, stops, arrived }
}

test "without a count on the way, the whole route shares the shortage" {
  expect carton([none, none], 90).parts() == [Part { legs: [1, 2], entered: 100, left: 90 }]
}

test "a count cuts the route just before the leg that made it" {
  expect carton([none, 97, none, 97], 90).parts() == [
    Part { legs: [1], entered: 100, left: 97 },
    Part { legs: [2, 3], entered: 97, left: 97 },
    Part { legs: [4], entered: 97, left: 90 },
  ]
}

test "what's missing when the first leg takes over is no leg's loss" {
  expect carton([95], 95).parts()
    == [Part { legs: [], entered: 100, left: 95 }, Part { legs: [1], entered: 95, left: 95 }]
}

test "a traveling shipment has no shortage, even if it was counted short" {
  traveling = carton([none, 60], none)
  expect traveling.shortage() is none and traveling.parts().is_empty()
  expect carton([none, 60], 0).shortage() == 100
}

test "only the arrival may be higher than a count on the way" {
  expect carton([100, none, 100], 100).is_acceptable()
  expect not carton([], 101).is_acceptable()
  expect not carton([101], none).is_acceptable()
  expect not carton([90, none, 91], none).is_acceptable()
  expect not carton([90, none, 91], 95).is_acceptable()
  expect carton([90, none], 91).is_acceptable()
}

test "a count is disputed if it's lower than the arrival, and not if it's equal" {
  expect carton([95, 90, none, 89, 0], 90).without_disputed()
    == carton([95, 90, none, none, none], 90)
  expect carton([9, 0], 0).without_disputed() == carton([9, 0], 0)
  expect carton([9, 0], none).without_disputed() == carton([9, 0], none)
}
