// Which legs the findings would send a notice to, with an allowance of 2%.
import random
import ./findings { Findings, Suspect }
import ./journey { Journey, Stop, Units }

const north = 1
const swift = 2
const harbor = 3

fn trips(legs: [Int], arrived: Int, times: Int = 1, sent: Int = 100) -> List<Journey> {
  stops = legs.map(leg => Stop { leg })
  List.filled(times, Journey { sent: Units(sent), stops, arrived: Units(arrived) })
}

// Cartons of 100 that North scanned, and Swift counted as it took over.
fn counted_by_swift(counted: Int, arrived: Int, times: Int) -> List<Journey> {
  stops: List<Stop> = [Stop { leg: north }, Stop { leg: swift, counted: Units(counted) }]
  List.filled(times, Journey { sent: 100, stops, arrived: Units(arrived) })
}

fn Findings.listed(self) -> List<Int> {
  @ranking.filter(each => each.legs.size == 1 and each.low > 0.02).map(each => each.legs[0])
}

fn Findings.entry(self, leg: Int) -> Suspect {
  @ranking.first_where(suspect => suspect.legs.has(leg)) else panic("the leg has no evidence")
}

// ## Cartons that vanish

test "a carton that vanishes partway doesn't show who took units from the others" {
  vanished = each(trips([north], 0), counted_by_swift(0, 0, times: 1))
  history = trips([north, swift], 90, times: 99) + vanished
  found = Findings.of(history)
  expect found.listed() == [] and found.entry(swift).high >= 0.1 and found.units_lost == 1090
  expect Findings.of(history + counted_by_swift(100, 90, times: 10)).listed() == [swift]
}

test "nor does one that vanishes partway through its plan" {
  plan: List<Int> = [north, swift, harbor]
  planned = (trips(plan, 90, times: 99) + trips([north], 0)).map(trip => Journey { ..trip, plan })
  found = Findings.of(trips([north], 100, times: 100) + planned)
  expect found.listed() == [] and found.entry(harbor).high >= 0.1
}

// Harbor takes 5% on a busy route.
fn busy_and_quiet() -> List<Journey> {
  trips([harbor, swift], 95, times: 1000)
    + trips([north, swift], 100, times: 20)
    + trips([north], 100, times: 20)
}

test "a vanished carton doesn't move a busy route's losses onto a clean leg" {
  found = Findings.of(busy_and_quiet() + trips([north, swift], 0))
  expect found.listed() == [harbor] and found.entry(swift).low == 0
  expect found.entry(harbor).low <= 0.05 <= found.entry(harbor).high
}

// One in a hundred of Swift's cartons of 10 vanishes, with North or without.
fn small_ones_vanish() -> List<Journey> {
  trips([swift], 10, 990, sent: 10)
    + trips([swift], 0, 10, sent: 10)
    + trips([north, swift], 10, 495, sent: 10)
    + trips([north, swift], 0, 5, sent: 10)
}

test "a large carton that vanishes is one lost carton, like the small ones" {
  found = Findings.of(small_ones_vanish() + trips([north, swift], 0, sent: 1000))
  expect found.listed() == [] and found.entry(north).low == 0
}

test "a large carton that vanishes doesn't add to steady losses as thousands of units" {
  steady = trips([north], 99, 500) + trips([swift], 99, 1500) + trips([north, swift], 98, 500)
  expect Findings.of(steady + trips([north, swift], 0, sent: 5000)).listed() == []
}

test "a leg that the counts convict is listed, whether it takes handfuls or whole cartons" {
  history = each(
    trips([north], 100, 100) + trips([north, swift], 100, 80) + trips([north, swift], 0, 20),
    trips([swift], 90, 100)
      + trips([north, swift], 1, 90, sent: 1)
      + trips([north, swift], 0, 10, sent: 1),
  )

  found = Findings.of(history)
  expect found.listed() == [swift] and found.entry(north).low == 0
}
