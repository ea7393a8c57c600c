// What's proved of the whole report. The numbers are those of the rules in NOTES.md.
part of report

// ## Records that change nothing (rules 1, 2 and 9)

// Whatever is still traveling, the report is the same but for the number of such shipments.
pub proof fn traveling_changes_nothing(
  journeys: [Journey],
  others: [Journey],
  known: [Leg],
  allowances: Allowances,
) {
  require journeys.filter(trip => trip.arrived is not none)
    == others.filter(trip => trip.arrived is not none)

  claim if report_on(journeys, known, allowances) returns one {
    if report_on(others, known, allowances) returns other {
      one == Report { ..other, shipments_traveling: one.shipments_traveling }
    }
  }

  prove identical(findings.stretches_of(journeys), findings.stretches_of(others))
  prove identical(legs_missed_on(journeys), legs_missed_on(others))
  prove journeys.count(trip => trip.arrived is not none)
    == journeys.filter(trip => trip.arrived is not none).size
  prove others.count(trip => trip.arrived is not none)
    == others.filter(trip => trip.arrived is not none).size
  prove journeys.count(trip => trip.has_disputed_count())
    == journeys.filter(trip => trip.arrived is not none).count(trip => trip.has_disputed_count())
  prove others.count(trip => trip.has_disputed_count())
    == others.filter(trip => trip.arrived is not none).count(trip => trip.has_disputed_count())
}

// But for the number of shipments that have one, the report is the same as if no disputed count had
// ever been made.
pub proof fn disputed_counts_change_nothing(
  journeys: [Journey],
  others: [Journey],
  known: [Leg],
  allowances: Allowances,
) {
  require others == journeys.map(trip => trip.without_disputed())

  claim if report_on(journeys, known, allowances) returns one {
    if report_on(others, known, allowances) returns other {
      one == Report { ..other, shipments_disputed: one.shipments_disputed }
    }
  }

  // Taking out the disputed counts leaves none to take out, so the analysis sees the same
  // stretches.
  prove every trip in journeys {
    identical(trip.without_disputed().without_disputed(), trip.without_disputed())
  }

  prove identical(findings.stretches_of(journeys), findings.stretches_of(others))
  prove every trip in journeys {
    trip.without_disputed().missed_legs() == trip.missed_legs()
      and trip.without_disputed().is_off_plan() == trip.is_off_plan()
  }

  prove identical(legs_missed_on(journeys), legs_missed_on(others)) by {
    disputes_hide_no_miss(journeys)
  }

  prove journeys.count(trip => trip.arrived is not none and trip.is_off_plan())
    == others.count(trip => trip.arrived is not none and trip.is_off_plan())
  prove journeys.count(trip => trip.arrived is not none)
    == others.count(trip => trip.arrived is not none)
  prove journeys.count(trip => trip.arrived is none) == others.count(trip => trip.arrived is none)
}

proof fn disputes_hide_no_miss(journeys: [Journey]) {
  require every trip in journeys {
    trip.arrived is none
      or (trip.missed_legs() returns _ and trip.without_disputed().missed_legs() returns _)
  }

  claim journeys.filter(trip => trip.arrived is not none).flat_map(trip => trip.missed_legs())
    == journeys
      .map(trip => trip.without_disputed())
      .filter(trip => trip.arrived is not none)
      .flat_map(trip => trip.missed_legs())
}

// Leaving out uncounted scans of a planned carton changes no group, rate or range, and neither the
// suggested count nor the legs that are over their allowance.
pub proof fn skipped_scans_move_no_blame(
  journeys: [Journey],
  others: [Journey],
  known: [Leg],
  allowances: Allowances,
  at: Int,
  kept: [Int],
) {
  require others.size == journeys.size, 0 <= at < journeys.size
  require every i, trip in journeys { i == at or others[i] == trip }
  require skipping.only_skips(others[at], journeys[at], kept)

  claim if report_on(journeys, known, allowances) returns one {
    if report_on(others, known, allowances) returns other { blame_alike(one, other) }
  }

  skipping.route_is_the_same(others[at], journeys[at], kept)
  findings.same_route_same_stretches(journeys, others, at)
  same_stretches_same_blame(journeys, others, known, allowances)
}

spec fn blame_alike(one: Report, other: Report) -> Bool {
  one.next_count == other.next_count
    and one.over_allowance == other.over_allowance
    and one.ranking.size == other.ranking.size
    and every i, entry in one.ranking {
      other.ranking[i] == Entry { ..entry, scans_missed: other.ranking[i].scans_missed }
    }
}

proof fn same_stretches_same_blame(
  journeys: [Journey],
  others: [Journey],
  known: [Leg],
  allowances: Allowances,
) {
  require identical(findings.stretches_of(journeys), findings.stretches_of(others))
  claim if report_on(journeys, known, allowances) returns one {
    if report_on(others, known, allowances) returns other { blame_alike(one, other) }
  }

  if report_on(journeys, known, allowances) returns one {
    if report_on(others, known, allowances) returns other {
      same_lows_same_list(one.ranking, other.ranking, allowances)
    }
  }
}

proof fn same_lows_same_list(one: [Entry], other: [Entry], allowances: Allowances) {
  require one.size == other.size
  require every i, entry in one { entry.legs == other[i].legs and entry.low == other[i].low }
  claim listed_from(one, allowances) == listed_from(other, allowances)

  if one.size > 0 {
    same_lows_same_list(one[..one.size - 1], other[..one.size - 1], allowances)
  }
}

// ## Legs that always appear together (rule 3)

// If no leg counted on a later scan in a row, and no shipment has had one of two legs without the
// other between the same counts, then no entry has one without the other.
pub proof fn neither_is_singled_out(
  journeys: [Journey],
  known: [Leg],
  allowances: Allowances,
  a: Int,
  b: Int,
) {
  require every trip in journeys { has_no_recount(trip.stops) }
  require every trip in journeys {
    every counts in 0..=trip.as_judged().stops.size {
      legs_after_counts(trip.as_judged().stops, counts).has(a)
        == legs_after_counts(trip.as_judged().stops, counts).has(b)
    }
  }

  claim if report_on(journeys, known, allowances) returns report {
    every entry in report.ranking { ids_of(entry.legs).has(a) == ids_of(entry.legs).has(b) }
  }

  prove every trip in journeys {
    if stretches_on(trip.as_judged()) returns stretches { together.never_apart(stretches, a, b) }
  } by {
    judging_adds_no_recount(trip)
    together.parts_keep_them_together(trip.as_judged(), a, b)
  }

  prove together.never_apart(findings.stretches_of(journeys), a, b)

  entries_have_both(journeys, known, allowances, a, b)
}

// Recounts don't change that, unless one has placed a loss with just one of the two legs.
pub proof fn neither_is_singled_out_by_recounts(
  journeys: [Journey],
  known: [Leg],
  allowances: Allowances,
  a: Int,
  b: Int,
) {
  require every trip in journeys {
    every counts in 0..=trip.as_judged().stops.size {
      visits_after_cuts(trip.as_judged().stops, counts).has(a)
        == visits_after_cuts(trip.as_judged().stops, counts).has(b)
    }
  }

  require every stretch in findings.stretches_of(journeys) {
    together.share_short_sides(stretch, a, b)
  }

  claim if report_on(journeys, known, allowances) returns report {
    every entry in report.ranking { ids_of(entry.legs).has(a) == ids_of(entry.legs).has(b) }
  }

  prove together.never_apart(findings.stretches_of(journeys), a, b)

  entries_have_both(journeys, known, allowances, a, b)
}

// An entry that has one of them has every leg that's never apart from it.
proof fn entries_have_both(
  journeys: [Journey],
  known: [Leg],
  allowances: Allowances,
  a: Int,
  b: Int,
) {
  claim if report_on(journeys, known, allowances) returns report {
    if together.never_apart(findings.stretches_of(journeys), a, b) {
      every entry in report.ranking { ids_of(entry.legs).has(a) == ids_of(entry.legs).has(b) }
    }
  }

  if report_on(journeys, known, allowances) returns report {
    spec stretches = findings.stretches_of(journeys)
    spec groups = report.ranking.map(entry => ids_of(entry.legs))
    if together.never_apart(stretches, a, b) {
      together.groups_have_both(groups, stretches, a, b)
      prove every i, entry in report.ranking {
        groups[i] == ids_of(entry.legs) and groups[i].has(a) == groups[i].has(b)
      }
    }
  }
}

// ## Allowances and notices (rule 10)

// Whatever the allowances are, the rest of the report is the same.
pub proof fn allowances_change_only_the_list(
  journeys: [Journey],
  known: [Leg],
  allowances: Allowances,
  others: Allowances,
) {
  claim if report_on(journeys, known, allowances) returns one {
    if report_on(journeys, known, others) returns other {
      one == Report { ..other, over_allowance: one.over_allowance }
    }
  }
}

// Leaving an allowance out counts as raising it.
spec fn is_no_lower(after: Allowance?, before: Allowance?) -> Bool {
  if after is some(raised) { before is some(share) and raised >= share } else { true }
}

pub proof fn raising_adds_no_leg(
  journeys: [Journey],
  known: [Leg],
  allowances: Allowances,
  raised: Allowances,
) {
  require is_no_lower(raised.depot, allowances.depot)
  require is_no_lower(raised.carrier, allowances.carrier)

  claim if report_on(journeys, known, allowances) returns before {
    if report_on(journeys, known, raised) returns after {
      every leg in after.over_allowance { before.over_allowance.has(leg) }
    }
  }

  allowances_change_only_the_list(journeys, known, allowances, raised)
}

// The leg has had a carton, the ranking doesn't say that it may have lost nothing, and the routes
// tell it from every other leg.
spec fn is_shown_to_lose(leg: Leg, ranking: [Entry], stretches: [Stretch]) -> Bool {
  together.has_evidence(stretches, leg.id.value)
    and (any entry in ranking { entry.legs.has(leg) and entry.low > 0 })
    and every other: Int {
      other == leg.id.value or not together.never_apart(stretches, leg.id.value, other)
    }
}

// Whatever the allowances are, no leg gets two notices, or one for what may be another's loss.
pub proof fn no_notice_is_unfounded(journeys: [Journey], known: [Leg], allowances: Allowances) {
  claim if report_on(journeys, known, allowances) returns report {
    every id: Int { ids_of(report.over_allowance).count(each => each == id) <= 1 }
  }

  claim if report_on(journeys, known, allowances) returns report {
    every leg in report.over_allowance {
      is_shown_to_lose(leg, report.ranking, findings.stretches_of(journeys))
    }
  }

  if report_on(journeys, known, allowances) returns report {
    listed_no_more_than_ranked(report.ranking, allowances)
    listed_legs_lose(report.ranking, allowances, findings.stretches_of(journeys))
  }
}

proof fn listed_no_more_than_ranked(ranking: [Entry], allowances: Allowances) {
  claim every id: Int {
    ids_of(listed_from(ranking, allowances)).count(each => each == id)
      <= ranking.map(entry => ids_of(entry.legs)).count(group => group.has(id))
  }

  if ranking.size > 0 {
    listed_no_more_than_ranked(ranking[..ranking.size - 1], allowances)
  }
}

proof fn listed_legs_lose(ranking: [Entry], allowances: Allowances, stretches: [Stretch]) {
  require are_the_groups(ranking.map(entry => ids_of(entry.legs)), stretches)
  claim every leg in listed_from(ranking, allowances) { is_shown_to_lose(leg, ranking, stretches) }

  // An entry's legs are a whole group, so a leg that has one to itself is apart from every other.
  prove every i, entry in ranking {
    if is_over(entry, allowances) { is_shown_to_lose(entry.legs[0], ranking, stretches) }
  } by {
    prove ranking.map(each => ids_of(each.legs))[i] == ids_of(entry.legs)
  }
}
