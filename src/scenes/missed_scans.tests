// Places on a plan that have no scan, and shipments that are off plan.
import keys { KeyChecks }
import sql
import server/scenarios { day, move_clock }
import ../examples { harbor, north, swift }
import ../main { test_keys, with_server, with_stored_rows }
import ./calls { add_crew, admin, arrive, north_and_swift_in_turn, put_plan, send, take_over }
import ./replies {
  disputed_in, ids_at, is_conflict, is_off_plan, missed_in, parts_in, ranking_in, scans_missed_in,
  shipments_with,
}

with scenarios
with Keys, KeyChecks = test_keys()

// The ids on each page of a list of shipments.
fn pages_of(query: Str) -> List<List<Int>> {
  var page = admin().get("/shipments?{query}"), pages: List<List<Int>> = [ids_at(page, "items")]
  while page.contains(`"next":"`) {
    page = admin().get("/shipments?{query}&after={page.text_at("next")}")
    pages.push(ids_at(page, "items"))
  }

  pages
}

test "a leg can't move the blame by skipping the scan on the cartons that it robs" {
  with_server(() => {
    (_, _, _, eve) = add_crew()
    for i in 0..10 {
      _ = arrive(eve, send("whole {i}", [north, swift], plan: [north, swift]), 100)
      robbed = arrive(eve, send("robbed {i}", [north], plan: [north, swift]), 90)
      expect robbed.int_at("stops.size") == 1 and missed_in(robbed) == [swift]
      expect parts_in(robbed) == [([north, swift], 100, 90)]
    }

    report = admin().get("/report")
    expect ranking_in(report) == [([north, swift], 0.0500)] and scans_missed_in(report) == [10]
    expect report.json_at("ranking.0.low") == "0.0303"
    expect report.json_at("ranking.0.high") == "0.0763"
    expect report.int_at("next_count.from.id") == north
      and report.int_at("next_count.to.id") == swift

    robbed = List.filled_by(10, i => 2 * i + 2)
    expect shipments_with("missed_by={swift}") == robbed
      and shipments_with("missed_by={north}").is_empty()
    expect pages_of("missed_by={swift}&limit=3") == [[2, 4, 6], [8, 10, 12], [14, 16, 18], [20]]
    expect pages_of("missed_by={swift}&limit=5") == [robbed[..5], robbed[5..]]

    for id in robbed {
      expect admin().delete("/shipments/{id}/plan").status() == 200
    }

    unplanned = admin().get("/report")
    expect ranking_in(unplanned) == [([north], 0.0500), ([swift], 0.0000)]
    expect scans_missed_in(unplanned) == [0, 0]
  })
}

test "a leg that was passed over is missed, until a manager adds its scan" {
  with_server(() => {
    (nan, sam, hal, eve) = add_crew()
    id = send("A-1", [], plan: [north, swift, harbor])
    expect missed_in(take_over(nan, id, north)) == []
    move_clock(day * 2)
    traveling = take_over(hal, id, harbor, counted: 90)
    expect missed_in(traveling) == [swift] and parts_in(traveling).is_empty()
    expect shipments_with("missed_by={swift}&traveling=true") == [id]
    expect ranking_in(admin().get("/report")).is_empty()

    arrived = arrive(eve, id, 85)
    expect parts_in(arrived) == [([north, swift], 100, 90), ([harbor], 90, 85)]
    expect arrived.int_at("stops.size") == 2
    report = admin().get("/report")
    expect ranking_in(report) == [([north, swift], 0.1000), ([harbor], 0.0556)]
      and scans_missed_in(report) == [north, 0]

    between = "2027-03-02T09:00:00Z"
    expect is_conflict(take_over(sam, id, swift, 98, between), "already_arrived")
    mended = take_over(admin(), id, swift, 98, between)
    expect missed_in(mended) == []
    expect parts_in(mended) == [([north], 100, 98), ([swift], 98, 90), ([harbor], 90, 85)]
  })
}

test "a loss before the first scan, or with no scan, is on the planned legs" {
  with_server(() => {
    (_, sam, _, eve) = add_crew()
    _ = take_over(sam, send("A-1", [], plan: [north, swift]), swift, counted: 96)
    first = arrive(eve, 1, 96)
    expect missed_in(first) == [north]
      and parts_in(first) == [([north], 100, 96), ([swift], 96, 96)]
    second = arrive(eve, send("A-2", [], plan: [north, swift]), 90)
    expect missed_in(second) == [north, swift] and parts_in(second) == [([north, swift], 100, 90)]

    report = admin().get("/report")
    expect report.int_at("units_lost") == 14 and report.int_at("units_unattributed") == 0
    expect ranking_in(report) == [([north], 0.0700), ([swift], 0.0000)]
      and scans_missed_in(report) == [swift, north]
    expect ranking_in(admin().get("/report?since=2027-03-02")).is_empty()
  })
}

test "a carton that's off plan is judged by its scans, until its plan is corrected" {
  with_server(() => {
    (nan, _, hal, eve) = add_crew()
    id = send("A-1", [], plan: [north, swift])
    expect take_over(nan, id, north).status() == 201 and take_over(hal, id, harbor).status() == 201
    arrived = arrive(eve, id, 90)
    expect is_off_plan(arrived) and parts_in(arrived) == [([north, harbor], 100, 90)]
    expect is_off_plan(eve.get("/shipments/{send("A-2", [swift, north], plan: [north, swift])}"))
    expect shipments_with("off_plan=true") == [1, 2] and shipments_with("off_plan=false").is_empty()
    report = admin().get("/report")
    expect report.int_at("shipments_off_plan") == 1
      and ids_at(report, "legs_without_evidence") == [swift]

    corrected = put_plan(admin(), id, [north, swift, harbor])
    expect missed_in(corrected) == [swift]
      and parts_in(corrected) == [([north, swift, harbor], 100, 90)]
    expect admin().get("/report").int_at("shipments_off_plan") == 0
  })
}

test "a leg that's planned twice fills as many places as it can, earliest first" {
  with_server(() => {
    (_, sam, _, eve) = add_crew()
    plan = [swift, harbor, swift]
    _ = take_over(sam, send("twice", [swift], plan: plan), swift, counted: 90)
    twice = arrive(eve, 1, 90)
    expect missed_in(twice) == [harbor]
      and parts_in(twice) == [([swift, harbor], 100, 90), ([swift], 90, 90)]
    expect ranking_in(admin().get("/report")) == [([harbor], 0.1000), ([swift], 0.0000)]

    expect missed_in(arrive(eve, send("all", [swift, swift, harbor, swift], plan: plan), 90)) == []
    expect missed_in(arrive(eve, send("once", [swift], plan: plan), 90)) == [harbor, swift]

    id = send("three times", [swift], plan: plan)
    _ = take_over(sam, id, swift, counted: 95)
    _ = take_over(sam, id, swift)
    thrice = arrive(eve, id, 90)
    expect missed_in(thrice) == [harbor]
      and parts_in(thrice) == [([swift], 100, 95), ([swift, harbor, swift], 95, 90)]
  })
}

test "the arrival decides which places after the last scan are missed" {
  with_server(() => {
    (_, _, _, eve) = add_crew()
    id = send("A-1", [north], plan: [north, swift, harbor])
    vanished = arrive(eve, id, 0)
    expect missed_in(vanished) == [swift] and parts_in(vanished) == [([north, swift], 100, 0)]
    expect ids_at(admin().get("/report"), "legs_without_evidence") == [harbor]

    found = arrive(admin(), id, 1)
    expect missed_in(found) == [swift, harbor]
      and parts_in(found) == [([north, swift, harbor], 100, 1)]
    expect missed_in(admin().delete("/shipments/{id}/arrival")) == []

    expect missed_in(arrive(eve, send("unscanned", [], plan: [north, swift]), 0)) == [north]
    expect missed_in(arrive(eve, send("scanned", [north, swift], plan: [north, swift]), 0)) == []
  })
}

test "a place that's missed after a count of 0 only shows once its leg has an entry" {
  with_server(() => {
    (_, sam, _, eve) = add_crew()
    id = send("emptied", [north], plan: [north, swift, harbor])
    _ = take_over(sam, id, swift, counted: 0)
    expect missed_in(arrive(eve, id, 0)) == [harbor]
    before = admin().get("/report")
    expect ranking_in(before) == [([north], 1.0000)]
    expect ids_at(before, "legs_without_evidence") == [swift, harbor]

    _ = arrive(eve, send("whole", [harbor]), 100)
    after = admin().get("/report")
    expect ranking_in(after) == [([north], 1.0000), ([harbor], 0.0000)]
      and scans_missed_in(after) == [0, north]
    expect after.int_at("ranking.1.units_handled") == 100
  })
}

test "a scan whose count is disputed still fills its place" {
  with_server(() => {
    (_, _, hal, eve) = add_crew()
    id = send("A-1", [north], plan: [north, swift, harbor])
    _ = take_over(hal, id, harbor, counted: 9)
    arrived = arrive(eve, id, 90)
    expect disputed_in(arrived) == [false, true] and missed_in(arrived) == [swift]
    expect parts_in(arrived) == [([north, swift, harbor], 100, 90)]
    expect shipments_with("disputed=true&missed_by={swift}") == [id]
  })
}

test "the report only counts misses and strays that have arrived, in its period" {
  with_server(() => {
    (_, _, _, eve) = add_crew()
    for round in 0..2 {
      move_clock(day)
      _ = arrive(eve, send("missed {round}", [harbor], plan: [north, swift, north, harbor]), 90)
      _ = arrive(eve, send("strayed {round}", [north, swift, harbor], plan: [swift]), 90)
      _ = send("missing {round}", [harbor], plan: [north, swift, harbor])
      _ = send("straying {round}", [north], plan: [swift])
    }

    (whole, latest) = (admin().get("/report"), admin().get("/report?since=2027-03-03"))
    expect whole.int_at("shipments_off_plan") == 2 and scans_missed_in(whole) == [6]
    expect latest.int_at("shipments_off_plan") == 1 and scans_missed_in(latest) == [harbor]
  })
}

test "the filters on plans combine with each other and with the rest" {
  with_server(() => {
    (_, _, _, eve) = add_crew()
    _ = send("unplanned", [north])
    _ = send("strayed", [harbor], plan: [north, swift])
    _ = send("traveling", [swift], plan: [north, swift])
    _ = arrive(eve, send("arrived", [swift], plan: [north, swift]), 90)

    expect shipments_with("off_plan=false") == [1, 3, 4] and shipments_with("off_plan=true") == [2]
    expect shipments_with("off_plan=false&missed_by={north}") == [3, 4]
    expect shipments_with("off_plan=true&missed_by={north}").is_empty()
    expect shipments_with("off_plan=false&traveling=false") == [4]
    expect shipments_with("missed_by={north}&reference=traveling") == [3]
    expect shipments_with("missed_by={north}&disputed=true").is_empty()
      and shipments_with("missed_by=999").is_empty()
    expect eve.get("/shipments?missed_by={north}").json_at("items.1")
      == eve.get("/shipments").json_at("items.3")

    for query in ["off_plan=maybe", "missed_by=swift", "missed_by={north}&after=nonsense"] {
      expect eve.get("/shipments?{query}").status() == 400
    }
  })
}

test "a page of shipments that missed a leg is full, however far apart they are" {
  inserts: List<Sql> = [
    "insert into leg (name, name_key, kind) values ('North', 'north', 'depot')",
    """
      insert into shipment (reference, sent, plan, packed_by, arrived, received_by, arrived_at)
      select n, 100, array[1], 1, 90, 1, now() from generate_series(1, 2100) n
      """,
    """
      insert into stop (shipment_id, leg_id, taken_at, recorded_by)
      select id, 1, now(), 1 from shipment where id not in (7, 1000, 1001, 2100)
      """,
  ]
  with_stored_rows(inserts, () => {
    expect pages_of("missed_by={north}") == [[7, 1000, 1001, 2100]]
    expect pages_of("missed_by={north}&limit=2") == [[7, 1000], [1001, 2100]]
    expect pages_of("missed_by={north}&limit=3") == [[7, 1000, 1001], [2100]]
  })
}

test "missed places don't use up a shipment's 50 stops" {
  with_server(() => {
    _ = add_crew()
    id = send("A-1", List.filled(50, swift), plan: [harbor] + north_and_swift_in_turn(49))
    arrived = arrive(admin(), id, 90)
    expect arrived.int_at("stops.size") == 50 and arrived.int_at("missed_leg_ids.size") == 26
    expect arrived.int_at("parts.0.leg_ids.size") == 76
  })
}
