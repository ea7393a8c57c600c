// The route that was booked for a shipment, and which place on it each scan takes.

// The ids of its legs, in order. A position in it is a *place*.
pub type Plan = List<Int> where is_plan(it), "must have 1 to 50 legs, and none twice in a row"

pub fn is_plan(legs: [Int]) -> Bool {
  1 <= legs.size <= 50 and every i in 1..legs.size { legs[i - 1] != legs[i] }
}

// The place that each of these legs' scans takes, or none if they're off plan. Of several ways,
// it's the one that fills the most places, and then the one that puts each scan in turn earliest.
pub fn places_of(scans: [Int], plan: [Int]) -> List<Int>? {
  most = most_filled_table(scans, plan)
  if most[0][0] == no_way { return none }

  var places = List<Int>(), place = 0
  for scan, leg in scans {
    while plan[place] != leg { place += 1 }
    places.push(place)

    // The next scan shares this place, unless that would fill fewer.
    if most[scan + 1][place] < most[scan][place] { place += 1 }
  }

  places
}

const no_way = -1

// `result[scan][place]` is how many places the scans from that one on can fill, from that place on.
// A scan never fills more by passing over a place of its leg, so the only choice is whether the
// next one shares it.
fn most_filled_table(scans: [Int], plan: [Int]) -> List<List<Int>> {
  var most = List.filled(scans.size + 1, List<Int>())
  most[scans.size] = List.filled(plan.size + 1, 0)
  for scan in reverse 0..scans.size {
    rest = most[scan + 1]
    var row = List.filled(plan.size + 1, no_way)
    for place in reverse 0..plan.size {
      row[place] = if plan[place] != scans[scan] {
        row[place + 1]
      } else if rest[place + 1] == no_way {
        rest[place]
      } else {
        max(rest[place], 1 + rest[place + 1])
      }
    }

    most[scan] = row
  }

  most
}
