// The manager's report, which is worked out afresh from the records each time.
import json { Json }
import sql { Row }
import server/db { Tx }
import server/http
import server/verbs { Verbs }
import ./access { Manager }
import ./findings { Findings, Rate }
import ./journey { Journey, Stop, Units, legs_after_counts }
import ./legs { Leg }
import ./plans { Plan }
import ./report_query { Allowance, Allowances, Period, refuse_unknown_names }
import ./skipping
import ./stretch {
  Stretch, has_no_recount, judging_adds_no_recount, stretches_on, visits_after_cuts,
}
import ./together { are_the_groups }

pub fn add_routes(edit router: http.Router<access.Bearer>) {
  options = http.Options { time_limit: 5m, memory: 2 << 30, cpu: 2s }
  router.with(options, group => group.read("GET /report", show_report))
}

data Report {
  shipments_arrived: Int,
  shipments_traveling: Int,
  shipments_disputed: Int,
  shipments_off_plan: Int,
  units_lost: Int,
  units_unattributed: Int,
  ranking: List<Entry>,
  over_allowance: List<Leg>,
  legs_without_evidence: List<Leg>,
  next_count: NextCount?,
}

Report is Json { writes_null = true }

data Entry is Json {
  rank: Int,
  legs: List<Leg>,
  indistinguishable: Bool,
  loss_rate: Rate,
  low: Rate,
  high: Rate,
  units_handled: Int,
  scans_missed: Int,
}

// `to` should count as it takes over from `from`. On the route where that tells most, the legs
// before it lose between `low` and `high`, depending on which explanation is right.
data NextCount is Json {
  from: Leg,
  to: Leg,
  legs_before: List<Leg>,
  legs_after: List<Leg>,
  low: Rate,
  high: Rate,
}

fn show_report(
  _: Manager,
  request: http.Request,
  period: Period,
  allowances: Allowances,
) -> Report {
  // The reply is the report on just what was read, so the claims below are about it.
  claim if succeeds {
    any read_journeys(_, _) returned stored {
      any report_on(used, _, allowed) returned report {
        used == stored and allowed == allowances and result == report
      }
    }
  }

  refuse_unknown_names(request)
  (known, journeys) = db.snapshot(
    tx => (
      tx.all<Leg>("select id, name, kind from {access.legs()} order by id"),
      read_journeys(edit tx, period),
    )
  )

  request.compute(() => report_on(journeys, known, allowances))
}

spec fn ids_of(legs: [Leg]) -> List<Int> { legs.map(leg => leg.id.value) }

// Only shipments that have arrived count as off plan, or as missed by an entry's legs.
spec fn counts_strays_and_misses(report: Report, journeys: [Journey]) -> Bool {
  opaque
  report.shipments_off_plan
      == journeys.filter(trip => trip.arrived is not none).count(trip => trip.is_off_plan())
    and every entry in report.ranking {
      entry.scans_missed
        == ids_of(entry.legs).sum(leg => legs_missed_on(journeys).count(each => each == leg))
    }
}

// Whether the entry is for one leg, whose `low` is above an allowance that was given for its kind.
spec fn is_over(entry: Entry, allowances: Allowances) -> Bool {
  entry.legs is [leg] and match leg.kind {
    :depot => allowances.depot is some(share) and entry.low > share
    :carrier => allowances.carrier is some(share) and entry.low > share
  }
}

// The leg of each entry that's over, in the ranking's order.
spec fn listed_from(ranking: [Entry], allowances: Allowances) -> [Leg] {
  claim every leg: Leg {
    result.has(leg) == any entry in ranking { is_over(entry, allowances) and entry.legs[0] == leg }
  }

  if ranking.is_empty() { return [] }
  last = ranking[ranking.size - 1]
  before = listed_from(ranking[..ranking.size - 1], allowances)
  if is_over(last, allowances) { before + [last.legs[0]] } else { before }
}

fn report_on(journeys: [Journey], known: [Leg], allowances: Allowances) -> Report {
  // What's lost is what the shipments that have arrived are short of.
  claim result.units_lost == findings.total_shortage(journeys)

  // A shipment is disputed if more arrived than one of its counts had found.
  claim result.shipments_disputed == journeys.count(
    trip => trip.stops.any(stop => stop.counted is some(count) and count < (trip.arrived else 0))
  )

  claim counts_strays_and_misses(result, journeys)

  // Each group of legs that always appear together is one entry, and is marked if it has several.
  claim are_the_groups(
    result.ranking.map(entry => ids_of(entry.legs)),
    findings.stretches_of(journeys),
  )
  claim every entry in result.ranking { entry.indistinguishable == (entry.legs.size > 1) }
  claim every leg in known {
    result.legs_without_evidence.has(leg)
      != together.has_evidence(findings.stretches_of(journeys), leg.id.value)
  }

  // The worst come first, and equal rates share a rank.
  claim every i in 1..result.ranking.size {
    result.ranking[i - 1].loss_rate >= result.ranking[i].loss_rate
  }

  claim every entry in result.ranking {
    entry.rank == 1 + result.ranking.count(other => other.loss_rate > entry.loss_rate)
  }

  // The legs that are over their allowance are listed, and no others, in the ranking's order.
  claim result.over_allowance == listed_from(result.ranking, allowances)

  // The suggested count is at a handover between two legs that a shipment really made uncounted.
  claim if result.next_count is some(count) {
    count.from.id.value != count.to.id.value
      and findings.went_uncounted(journeys, count.from.id.value, count.to.id.value)
  }

  found = Findings.of(journeys)
  prove every leg: Int {
    found.ranking.any(suspect => suspect.legs.has(leg))
      == together.has_evidence(findings.stretches_of(journeys), leg)
  } by {
    prove found.ranking.map(suspect => suspect.legs).count(group => group.has(leg))
      == found.ranking.count(suspect => suspect.legs.has(leg))
  }

  missed = tally(legs_missed_on(journeys))
  ranking = found.ranking.map(suspect => Entry {
    rank: found.rank_of(suspect),
    legs: suspect.legs.map(id => leg_with_id(known, id)),
    indistinguishable: suspect.legs.size > 1,
    loss_rate: suspect.rate,
    low: suspect.low,
    high: suspect.high,
    units_handled: suspect.units_handled,
    scans_missed: suspect.legs.sum(id => missed.get(id) else 0),
  })

  Report {
    shipments_arrived: journeys.count(trip => trip.arrived is not none),
    shipments_traveling: journeys.count(trip => trip.arrived is none),
    shipments_disputed: journeys.count(trip => trip.has_disputed_count()),
    shipments_off_plan: journeys.count(trip => trip.arrived is not none and trip.is_off_plan()),
    units_lost: found.units_lost,
    units_unattributed: found.units_unattributed,
    ranking,
    over_allowance: legs_over(ranking, allowances),
    legs_without_evidence: known.filter(
      leg => not found.ranking.any(suspect => suspect.legs.has(leg.id.value))
    ),
    next_count: found.next_count.map(place => NextCount {
      from: leg_with_id(known, place.before[place.before.size - 1]),
      to: leg_with_id(known, place.after[0]),
      legs_before: place.before.map(id => leg_with_id(known, id)),
      legs_after: place.after.map(id => leg_with_id(known, id)),
      low: findings.rounded(place.loss_before.low),
      high: findings.rounded(place.loss_before.high),
    }),
  }
}

// A group's `low` is for its legs together, so it doesn't show that any one of them is over.
fn legs_over(ranking: [Entry], allowances: Allowances) -> List<Leg> {
  claim result == listed_from(ranking, allowances)

  var over = List<Leg>()
  for entry in ranking {
    [leg] = entry.legs else continue
    allowance = allowances.for_kind(leg.kind) else continue
    if entry.low > allowance { over.push(leg) }
  }

  over
}

// The leg of each place that was missed, on the shipments that have arrived.
fn legs_missed_on(journeys: [Journey]) -> List<Int> {
  claim every trip in journeys { trip.arrived is none or trip.missed_legs() returns _ }
  claim result
    == journeys.filter(trip => trip.arrived is not none).flat_map(trip => trip.missed_legs())

  var missed = List<Int>()
  for trip in journeys {
    if trip.arrived is not none { missed.append(trip.missed_legs()) }
  }

  missed
}

fn tally(ids: [Int]) -> Map<Int, Int> {
  claim every id: Int { (result.get(id) else 0) == ids.count(each => each == id) }

  var counts = Map<Int, Int>()
  for id in ids { counts.increment(id) }
  counts
}

// Whatever is still traveling, the report is the same but for the number of such shipments.
pub proof fn traveling_changes_nothing(
  journeys: [Journey],
  others: [Journey],
  known: [Leg],
  allowances: Allowances,
) {
  require journeys.filter(trip => trip.arrived is not none)
    == others.filter(trip => trip.arrived is not none)

  claim if report_on(journeys, known, allowances) returns one {
    if report_on(others, known, allowances) returns other {
      one == Report { ..other, shipments_traveling: one.shipments_traveling }
    }
  }

  prove identical(findings.stretches_of(journeys), findings.stretches_of(others))
  prove identical(legs_missed_on(journeys), legs_missed_on(others))
  prove journeys.count(trip => trip.arrived is not none)
    == journeys.filter(trip => trip.arrived is not none).size
  prove others.count(trip => trip.arrived is not none)
    == others.filter(trip => trip.arrived is not none).size
  prove journeys.count(trip => trip.has_disputed_count())
    == journeys.filter(trip => trip.arrived is not none).count(trip => trip.has_disputed_count())
  prove others.count(trip => trip.has_disputed_count())
    == others.filter(trip => trip.arrived is not none).count(trip => trip.has_disputed_count())
}

// But for the number of shipments that have one, the report is the same as if no disputed count had
// ever been made.
pub proof fn disputed_counts_change_nothing(
  journeys: [Journey],
  others: [Journey],
  known: [Leg],
  allowances: Allowances,
) {
  require others == journeys.map(trip => trip.without_disputed())

  claim if report_on(journeys, known, allowances) returns one {
    if report_on(others, known, allowances) returns other {
      one == Report { ..other, shipments_disputed: one.shipments_disputed }
    }
  }

  // Taking out the disputed counts leaves none to take out, so the analysis sees the same
  // stretches.
  prove every trip in journeys {
    identical(trip.without_disputed().without_disputed(), trip.without_disputed())
  }

  prove identical(findings.stretches_of(journeys), findings.stretches_of(others))
  prove every trip in journeys {
    trip.without_disputed().missed_legs() == trip.missed_legs()
      and trip.without_disputed().is_off_plan() == trip.is_off_plan()
  }

  prove identical(legs_missed_on(journeys), legs_missed_on(others)) by {
    disputes_hide_no_miss(journeys)
  }

  prove journeys.count(trip => trip.arrived is not none and trip.is_off_plan())
    == others.count(trip => trip.arrived is not none and trip.is_off_plan())
  prove journeys.count(trip => trip.arrived is not none)
    == others.count(trip => trip.arrived is not none)
  prove journeys.count(trip => trip.arrived is none) == others.count(trip => trip.arrived is none)
}

proof fn disputes_hide_no_miss(journeys: [Journey]) {
  require every trip in journeys {
    trip.arrived is none
      or (trip.missed_legs() returns _ and trip.without_disputed().missed_legs() returns _)
  }

  claim journeys.filter(trip => trip.arrived is not none).flat_map(trip => trip.missed_legs())
    == journeys
      .map(trip => trip.without_disputed())
      .filter(trip => trip.arrived is not none)
      .flat_map(trip => trip.missed_legs())
}

// Leaving out uncounted scans of a planned carton changes no group, rate or range, and neither the
// suggested count nor the legs that are over their allowance.
pub proof fn skipped_scans_move_no_blame(
  journeys: [Journey],
  others: [Journey],
  known: [Leg],
  allowances: Allowances,
  at: Int,
  kept: [Int],
) {
  require others.size == journeys.size, 0 <= at < journeys.size
  require every i, trip in journeys { i == at or others[i] == trip }
  require skipping.only_skips(others[at], journeys[at], kept)

  claim if report_on(journeys, known, allowances) returns one {
    if report_on(others, known, allowances) returns other { blame_alike(one, other) }
  }

  skipping.route_is_the_same(others[at], journeys[at], kept)
  findings.same_route_same_stretches(journeys, others, at)
  same_stretches_same_blame(journeys, others, known, allowances)
}

spec fn blame_alike(one: Report, other: Report) -> Bool {
  one.next_count == other.next_count
    and one.over_allowance == other.over_allowance
    and one.ranking.size == other.ranking.size
    and every i, entry in one.ranking {
      other.ranking[i] == Entry { ..entry, scans_missed: other.ranking[i].scans_missed }
    }
}

proof fn same_stretches_same_blame(
  journeys: [Journey],
  others: [Journey],
  known: [Leg],
  allowances: Allowances,
) {
  require identical(findings.stretches_of(journeys), findings.stretches_of(others))
  claim if report_on(journeys, known, allowances) returns one {
    if report_on(others, known, allowances) returns other { blame_alike(one, other) }
  }

  if report_on(journeys, known, allowances) returns one {
    if report_on(others, known, allowances) returns other {
      same_lows_same_list(one.ranking, other.ranking, allowances)
    }
  }
}

proof fn same_lows_same_list(one: [Entry], other: [Entry], allowances: Allowances) {
  require one.size == other.size
  require every i, entry in one { entry.legs == other[i].legs and entry.low == other[i].low }
  claim listed_from(one, allowances) == listed_from(other, allowances)

  if one.size > 0 {
    same_lows_same_list(one[..one.size - 1], other[..one.size - 1], allowances)
  }
}

// If no leg counted on a later scan in a row, and no shipment has had one of two legs without the
// other between the same counts, then no entry has one without the other.
pub proof fn neither_is_singled_out(
  journeys: [Journey],
  known: [Leg],
  allowances: Allowances,
  a: Int,
  b: Int,
) {
  require every trip in journeys { has_no_recount(trip.stops) }
  require every trip in journeys {
    every counts in 0..=trip.as_judged().stops.size {
      legs_after_counts(trip.as_judged().stops, counts).has(a)
        == legs_after_counts(trip.as_judged().stops, counts).has(b)
    }
  }

  claim if report_on(journeys, known, allowances) returns report {
    every entry in report.ranking { ids_of(entry.legs).has(a) == ids_of(entry.legs).has(b) }
  }

  prove every trip in journeys {
    if stretches_on(trip.as_judged()) returns stretches { together.never_apart(stretches, a, b) }
  } by {
    judging_adds_no_recount(trip)
    together.parts_keep_them_together(trip.as_judged(), a, b)
  }

  prove together.never_apart(findings.stretches_of(journeys), a, b)

  entries_have_both(journeys, known, allowances, a, b)
}

// Recounts don't change that, unless one has placed a loss with just one of the two legs.
pub proof fn neither_is_singled_out_by_recounts(
  journeys: [Journey],
  known: [Leg],
  allowances: Allowances,
  a: Int,
  b: Int,
) {
  require every trip in journeys {
    every counts in 0..=trip.as_judged().stops.size {
      visits_after_cuts(trip.as_judged().stops, counts).has(a)
        == visits_after_cuts(trip.as_judged().stops, counts).has(b)
    }
  }

  require every stretch in findings.stretches_of(journeys) {
    together.share_short_sides(stretch, a, b)
  }

  claim if report_on(journeys, known, allowances) returns report {
    every entry in report.ranking { ids_of(entry.legs).has(a) == ids_of(entry.legs).has(b) }
  }

  prove together.never_apart(findings.stretches_of(journeys), a, b)

  entries_have_both(journeys, known, allowances, a, b)
}

// An entry that has one of them has every leg that's never apart from it.
proof fn entries_have_both(
  journeys: [Journey],
  known: [Leg],
  allowances: Allowances,
  a: Int,
  b: Int,
) {
  claim if report_on(journeys, known, allowances) returns report {
    if together.never_apart(findings.stretches_of(journeys), a, b) {
      every entry in report.ranking { ids_of(entry.legs).has(a) == ids_of(entry.legs).has(b) }
    }
  }

  if report_on(journeys, known, allowances) returns report {
    spec stretches = findings.stretches_of(journeys)
    spec groups = report.ranking.map(entry => ids_of(entry.legs))
    if together.never_apart(stretches, a, b) {
      together.groups_have_both(groups, stretches, a, b)
      prove every i, entry in report.ranking {
        groups[i] == ids_of(entry.legs) and groups[i].has(a) == groups[i].has(b)
      }
    }
  }
}

// Whatever the allowances are, the rest of the report is the same.
pub proof fn allowances_change_only_the_list(
  journeys: [Journey],
  known: [Leg],
  allowances: Allowances,
  others: Allowances,
) {
  claim if report_on(journeys, known, allowances) returns one {
    if report_on(journeys, known, others) returns other {
      one == Report { ..other, over_allowance: one.over_allowance }
    }
  }
}

// Leaving an allowance out counts as raising it.
spec fn is_no_lower(after: Allowance?, before: Allowance?) -> Bool {
  if after is some(raised) { before is some(share) and raised >= share } else { true }
}

pub proof fn raising_adds_no_leg(
  journeys: [Journey],
  known: [Leg],
  allowances: Allowances,
  raised: Allowances,
) {
  require is_no_lower(raised.depot, allowances.depot)
  require is_no_lower(raised.carrier, allowances.carrier)

  claim if report_on(journeys, known, allowances) returns before {
    if report_on(journeys, known, raised) returns after {
      every leg in after.over_allowance { before.over_allowance.has(leg) }
    }
  }

  allowances_change_only_the_list(journeys, known, allowances, raised)
}

// The leg has had a carton, the ranking doesn't say that it may have lost nothing, and the routes
// tell it from every other leg.
spec fn is_shown_to_lose(leg: Leg, ranking: [Entry], stretches: [Stretch]) -> Bool {
  together.has_evidence(stretches, leg.id.value)
    and (any entry in ranking { entry.legs.has(leg) and entry.low > 0 })
    and every other: Int {
      other == leg.id.value or not together.never_apart(stretches, leg.id.value, other)
    }
}

// Whatever the allowances are, no leg gets two notices, or one for what may be another's loss.
pub proof fn no_notice_is_unfounded(journeys: [Journey], known: [Leg], allowances: Allowances) {
  claim if report_on(journeys, known, allowances) returns report {
    every id: Int { ids_of(report.over_allowance).count(each => each == id) <= 1 }
  }

  claim if report_on(journeys, known, allowances) returns report {
    every leg in report.over_allowance {
      is_shown_to_lose(leg, report.ranking, findings.stretches_of(journeys))
    }
  }

  if report_on(journeys, known, allowances) returns report {
    listed_no_more_than_ranked(report.ranking, allowances)
    listed_legs_lose(report.ranking, allowances, findings.stretches_of(journeys))
  }
}

proof fn listed_no_more_than_ranked(ranking: [Entry], allowances: Allowances) {
  claim every id: Int {
    ids_of(listed_from(ranking, allowances)).count(each => each == id)
      <= ranking.map(entry => ids_of(entry.legs)).count(group => group.has(id))
  }

  if ranking.size > 0 {
    listed_no_more_than_ranked(ranking[..ranking.size - 1], allowances)
  }
}

proof fn listed_legs_lose(ranking: [Entry], allowances: Allowances, stretches: [Stretch]) {
  require are_the_groups(ranking.map(entry => ids_of(entry.legs)), stretches)
  claim every leg in listed_from(ranking, allowances) { is_shown_to_lose(leg, ranking, stretches) }

  // An entry's legs are a whole group, so a leg that has one to itself is apart from every other.
  prove every i, entry in ranking {
    if is_over(entry, allowances) { is_shown_to_lose(entry.legs[0], ranking, stretches) }
  } by {
    prove ranking.map(each => ids_of(each.legs))[i] == ids_of(entry.legs)
  }
}

fn leg_with_id(known: [Leg], id: Int) -> Leg {
  claim result.id.value == id and known.has(result)

  known.first_where(leg => leg.id.value == id)
    else panic("stops and plans only name legs that exist")
}

// `legs` and `counts` have an item for each stop.
data JourneyRow is Row {
  id: Int,
  sent: Units,
  arrived: Units?,
  plan: Plan?,
  legs: List<Int>,
  counts: List<Units?>,
}

fn JourneyRow.journey(self) -> Journey {
  stops = List.filled_by(@legs.size, i => Stop { leg: @legs[i], counted: @counts[i] })
  Journey { sent: @sent, stops, arrived: @arrived, plan: @plan }
}

// Reads in batches, so that other requests get their turns.
fn read_journeys(edit tx: Tx, period: Period) -> List<Journey> {
  var shipments = access.shipments()
  if period.since is some(day) {
    shipments = shipments.where("(packed_at at time zone 'UTC')::date >= {day}")
  }

  var journeys = List<Journey>(), last_id = 0
  loop {
    batch = tx.all<JourneyRow>("""
      select id, sent, arrived, plan,
        array(select leg_id from {access.stops()} where shipment_id = shipment.id
          order by taken_at, stop.id) as legs,
        array(select counted from {access.stops()} where shipment_id = shipment.id
          order by taken_at, stop.id) as counts
      from {shipments} where id > {last_id} order by id limit 1000
      """)

    last_id = batch.last()?.id else return journeys
    for each in batch { journeys.push(each.journey()) }
  }
}
