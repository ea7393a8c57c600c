// The manager's report, which is worked out afresh from the records each time. The claims here
// are about one report, and report_theorems.stet has those that compare two or follow from these.
part report_theorems

import json { Json }
import server/db
import server/http
import server/verbs { Verbs }
import ./access { Manager }
import ./findings { Findings, Rate }
import ./history { read_journeys, read_legs }
import ./journey { Journey, legs_after_counts }
import ./legs { Leg }
import ./report_query { Allowance, Allowances, Period, refuse_unknown_names }
import ./skipping
import ./stretch {
  Stretch, has_no_recount, judging_adds_no_recount, stretches_on, visits_after_cuts,
}
import ./together { are_the_groups }

pub fn add_routes(edit router: http.Router<access.Bearer>) {
  options = http.Options { time_limit: 5m, memory: 2 << 30, cpu: 2s }
  router.with(options, group => group.read("GET /report", show_report))
}

data Report {
  shipments_arrived: Int,
  shipments_traveling: Int,
  shipments_disputed: Int,
  shipments_off_plan: Int,
  units_lost: Int,
  units_unattributed: Int,
  ranking: List<Entry>,
  over_allowance: List<Leg>,
  legs_without_evidence: List<Leg>,
  next_count: NextCount?,
}

Report is Json { writes_null = true }

data Entry is Json {
  rank: Int,
  legs: List<Leg>,
  indistinguishable: Bool,
  loss_rate: Rate,
  low: Rate,
  high: Rate,
  units_handled: Int,
  scans_missed: Int,
}

// `to` should count as it takes over from `from`. On the route where that tells most, the legs
// before it lose between `low` and `high`, depending on which explanation is right.
data NextCount is Json {
  from: Leg,
  to: Leg,
  legs_before: List<Leg>,
  legs_after: List<Leg>,
  low: Rate,
  high: Rate,
}

fn show_report(
  _: Manager,
  request: http.Request,
  period: Period,
  allowances: Allowances,
) -> Report {
  // The reply is the report on just what was read, so the claims below are about it.
  claim if succeeds {
    any read_journeys(_, _) returned stored {
      any report_on(used, _, allowed) returned report {
        used == stored and allowed == allowances and result == report
      }
    }
  }

  refuse_unknown_names(request)
  (known, journeys) = db.snapshot(tx => (read_legs(edit tx), read_journeys(edit tx, period)))
  request.compute(() => report_on(journeys, known, allowances))
}

fn report_on(journeys: [Journey], known: [Leg], allowances: Allowances) -> Report {
  // What's lost is what the shipments that have arrived are short of.
  claim result.units_lost == findings.total_shortage(journeys)

  // A shipment is disputed if more arrived than one of its counts had found.
  claim result.shipments_disputed == journeys.count(
    trip => trip.stops.any(stop => stop.counted is some(count) and count < (trip.arrived else 0))
  )

  claim counts_strays_and_misses(result, journeys)

  // Each group of legs that always appear together is one entry, and is marked if it has several.
  claim are_the_groups(
    result.ranking.map(entry => ids_of(entry.legs)),
    findings.stretches_of(journeys),
  )
  claim every entry in result.ranking { entry.indistinguishable == (entry.legs.size > 1) }
  claim every leg in known {
    result.legs_without_evidence.has(leg)
      != together.has_evidence(findings.stretches_of(journeys), leg.id.value)
  }

  // The worst come first, and equal rates share a rank.
  claim every i in 1..result.ranking.size {
    result.ranking[i - 1].loss_rate >= result.ranking[i].loss_rate
  }

  claim every entry in result.ranking {
    entry.rank == 1 + result.ranking.count(other => other.loss_rate > entry.loss_rate)
  }

  // The legs that are over their allowance are listed, and no others, in the ranking's order.
  claim result.over_allowance == listed_from(result.ranking, allowances)

  // The suggested count is at a handover between two legs that a shipment really made uncounted.
  claim if result.next_count is some(count) {
    count.from.id.value != count.to.id.value
      and findings.went_uncounted(journeys, count.from.id.value, count.to.id.value)
  }

  found = Findings.of(journeys)
  prove every leg: Int {
    found.ranking.any(suspect => suspect.legs.has(leg))
      == together.has_evidence(findings.stretches_of(journeys), leg)
  } by {
    prove found.ranking.map(suspect => suspect.legs).count(group => group.has(leg))
      == found.ranking.count(suspect => suspect.legs.has(leg))
  }

  missed = tally(legs_missed_on(journeys))
  ranking = found.ranking.map(suspect => Entry {
    rank: found.rank_of(suspect),
    legs: suspect.legs.map(id => leg_with_id(known, id)),
    indistinguishable: suspect.legs.size > 1,
    loss_rate: suspect.rate,
    low: suspect.low,
    high: suspect.high,
    units_handled: suspect.units_handled,
    scans_missed: suspect.legs.sum(id => missed.get(id) else 0),
  })

  Report {
    shipments_arrived: journeys.count(trip => trip.arrived is not none),
    shipments_traveling: journeys.count(trip => trip.arrived is none),
    shipments_disputed: journeys.count(trip => trip.has_disputed_count()),
    shipments_off_plan: journeys.count(trip => trip.arrived is not none and trip.is_off_plan()),
    units_lost: found.units_lost,
    units_unattributed: found.units_unattributed,
    ranking,
    over_allowance: legs_over(ranking, allowances),
    legs_without_evidence: known.filter(
      leg => not found.ranking.any(suspect => suspect.legs.has(leg.id.value))
    ),
    next_count: found.next_count.map(place => NextCount {
      from: leg_with_id(known, place.before[place.before.size - 1]),
      to: leg_with_id(known, place.after[0]),
      legs_before: place.before.map(id => leg_with_id(known, id)),
      legs_after: place.after.map(id => leg_with_id(known, id)),
      low: findings.rounded(place.loss_before.low),
      high: findings.rounded(place.loss_before.high),
    }),
  }
}

fn leg_with_id(known: [Leg], id: Int) -> Leg {
  claim result.id.value == id and known.has(result)

  known.first_where(leg => leg.id.value == id)
    else panic("stops and plans only name legs that exist")
}

// A group's `low` is for its legs together, so it doesn't show that any one of them is over.
fn legs_over(ranking: [Entry], allowances: Allowances) -> List<Leg> {
  claim result == listed_from(ranking, allowances)

  var over = List<Leg>()
  for entry in ranking {
    [leg] = entry.legs else continue
    allowance = allowances.for_kind(leg.kind) else continue
    if entry.low > allowance { over.push(leg) }
  }

  over
}

// The leg of each place that was missed, on the shipments that have arrived.
fn legs_missed_on(journeys: [Journey]) -> List<Int> {
  claim every trip in journeys { trip.arrived is none or trip.missed_legs() returns _ }
  claim result
    == journeys.filter(trip => trip.arrived is not none).flat_map(trip => trip.missed_legs())

  var missed = List<Int>()
  for trip in journeys {
    if trip.arrived is not none { missed.append(trip.missed_legs()) }
  }

  missed
}

fn tally(ids: [Int]) -> Map<Int, Int> {
  claim every id: Int { (result.get(id) else 0) == ids.count(each => each == id) }

  var counts = Map<Int, Int>()
  for id in ids { counts.increment(id) }
  counts
}

// ## Terms for the claims

spec fn ids_of(legs: [Leg]) -> List<Int> { legs.map(leg => leg.id.value) }

// Only shipments that have arrived count as off plan, or as missed by an entry's legs.
spec fn counts_strays_and_misses(report: Report, journeys: [Journey]) -> Bool {
  opaque
  report.shipments_off_plan
      == journeys.filter(trip => trip.arrived is not none).count(trip => trip.is_off_plan())
    and every entry in report.ranking {
      entry.scans_missed
        == ids_of(entry.legs).sum(leg => legs_missed_on(journeys).count(each => each == leg))
    }
}

// Whether the entry is for one leg, whose `low` is above an allowance that was given for its kind.
spec fn is_over(entry: Entry, allowances: Allowances) -> Bool {
  entry.legs is [leg] and match leg.kind {
    :depot => allowances.depot is some(share) and entry.low > share
    :carrier => allowances.carrier is some(share) and entry.low > share
  }
}

// The leg of each entry that's over, in the ranking's order.
spec fn listed_from(ranking: [Entry], allowances: Allowances) -> [Leg] {
  claim every leg: Leg {
    result.has(leg) == any entry in ranking { is_over(entry, allowances) and entry.legs[0] == leg }
  }

  if ranking.is_empty() { return [] }
  last = ranking[ranking.size - 1]
  before = listed_from(ranking[..ranking.size - 1], allowances)
  if is_over(last, allowances) { before + [last.legs[0]] } else { before }
}
