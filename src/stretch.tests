import ./journey { Part }

test "a count on a later scan in a row is a recount, unless it's 0" {
  scans: List<(Int, Units?)> = [
    (1, none),
    (2, none),
    (2, 90),
    (3, 80),
    (3, none),
    (3, 0),
    (4, none),
  ]
  stops = scans.map(((leg, counted)) => Stop { leg, counted })
  expect stretches_on(Journey { sent: 100, stops, arrived: 0 }) == [
    Stretch { legs: [1, 2], entered: 100, left: 80, recounts: [Recount { visit: 1, units: 90 }] },
    Stretch { legs: [3], entered: 80, left: 0 },
    Stretch { legs: [3, 4], entered: 0, left: 0 },
  ]
}

type FewLegs = Int where 1 <= it <= 2
type FewUnits = Int where 0 <= it <= 3

// Each scan is a leg, what's gone since the last scan, and whether it counts.
test "a trip's stretches have each of its counts, in its place" (
  scans: List<(FewLegs, FewUnits, Bool)>,
) {
  var left = 20, stops = List<Stop>()
  for (leg, gone, counts) in scans {
    left -= min(gone, left)
    stops.push(Stop { leg, counted: if counts { left } else { none } })
  }

  trip = Journey { sent: 20, stops, arrived: left }
  var parts = List<Part>()
  for stretch in stretches_on(trip) {
    var from = 0, entered = stretch.entered
    for recount in stretch.recounts {
      parts.push(Part { legs: stretch.legs[from..=recount.visit], entered, left: recount.units })
      (from, entered) = (recount.visit, recount.units)
    }

    parts.push(Part { legs: stretch.legs[from..], entered, left: stretch.left })
  }

  // A part lists a leg for each of its scans, and a stretch for each of its visits.
  var expected = trip.parts()
  for edit each in expected { each.legs.dedup() }
  expect parts == expected
}
