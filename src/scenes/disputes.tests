// Counts on the way that are lower than the arrival.
import keys { KeyChecks }
import sql
import server/scenarios { day, move_clock }
import ../examples { harbor, north, swift }
import ../main { test_keys, with_server, with_stored_rows }
import ./calls { add_crew, add_legs_up_to, admin, arrive, put_count, send, take_over }
import ./replies { disputed_in, ids_at, is_conflict, parts_in, ranking_in, shipments_with }

with scenarios
with Keys, KeyChecks = test_keys()

test "a low count is disputed by the arrival, for as long as the records disagree" {
  with_server(() => {
    (nan, sam, _, eve) = add_crew()
    id = send("A-1", [])
    _ = take_over(nan, id, north)
    stop_id = take_over(sam, id, swift, counted: 9).int_at("stops.1.id")

    arrived = arrive(eve, id, 90)
    expect arrived.status() == 200 and arrived.int_at("stops.1.counted") == 9
    expect disputed_in(arrived) == [false, true]
    expect arrived.int_at("shortage") == 10 and parts_in(arrived) == [([north, swift], 100, 90)]
    report = admin().get("/report")
    expect report.int_at("units_lost") == 10 and report.int_at("shipments_disputed") == 1
    expect ranking_in(report) == [([north, swift], 0.1000)]
    expect shipments_with("disputed=true") == [id] and shipments_with("disputed=false").is_empty()
    expect shipments_with("disputed=true&traveling=true").is_empty()
    expect eve.get("/shipments?disputed=maybe").status() == 400

    corrected = put_count(admin(), "/shipments/{id}/stops/{stop_id}/count", 90)
    expect disputed_in(corrected) == [false, false]
    expect parts_in(corrected) == [([north], 100, 90), ([swift], 90, 90)]
    expect admin().get("/report").int_at("shipments_disputed") == 0

    raised = arrive(admin(), id, 91)
    expect raised.status() == 200 and disputed_in(raised) == [false, true]
    expect parts_in(raised) == [([north, swift], 100, 91)]

    traveling = admin().delete("/shipments/{id}/arrival")
    expect disputed_in(traveling) == [false, false] and parts_in(traveling).is_empty()
    expect admin().get("/report").int_at("shipments_disputed") == 0
  })
}

test "a disputed count of 0 is passed over, and the other counts stand" {
  with_server(() => {
    (nan, sam, hal, eve) = add_crew()
    id = send("A-1", [])
    _ = take_over(nan, id, north)
    _ = take_over(sam, id, swift, counted: 95)
    _ = take_over(hal, id, harbor, counted: 0)

    arrived = arrive(eve, id, 90)
    expect arrived.status() == 200 and disputed_in(arrived) == [false, false, true]
    expect parts_in(arrived) == [([north], 100, 95), ([swift, harbor], 95, 90)]
    report = admin().get("/report")
    expect ranking_in(report) == [([swift, harbor], 0.0526), ([north], 0.0500)]
    expect report.json_at("legs_without_evidence") == "[]"
  })
}

test "counts on the way still can't rise, and nor can more arrive than was sent" {
  with_server(() => {
    (nan, sam, _, eve) = add_crew()
    id = send("A-1", [])
    _ = take_over(nan, id, north, counted: 9)
    expect is_conflict(take_over(sam, id, swift, counted: 95), "count_rises")
    expect take_over(sam, id, swift, counted: 8).status() == 201
    expect is_conflict(arrive(eve, id, 101), "count_rises")

    arrived = arrive(eve, id, 100)
    expect arrived.status() == 200 and disputed_in(arrived) == [true, true]
    expect parts_in(arrived) == [([north, swift], 100, 100)]
    report = admin().get("/report")
    expect report.int_at("shipments_disputed") == 1
    expect report.int_at("units_lost") == 0 and report.int_at("units_unattributed") == 0

    expect is_conflict(put_count(admin(), "/shipments/{id}/sent", 99), "count_rises")
    second_count = "/shipments/{id}/stops/{arrived.int_at("stops.1.id")}/count"
    expect is_conflict(put_count(admin(), second_count, 100), "count_rises")
  })
}

test "disputed shipments are found with the other filters, by page and by period" {
  with_server(() => {
    add_legs_up_to(north)
    for i, counted in [9, 90, 89, 9, 0, 9] {
      id = send("A-{i + 1}", [])
      _ = take_over(admin(), id, north, counted: counted)
      if id != 4 { _ = arrive(admin(), id, 90) }
      if id == 3 { move_clock(day) }
    }

    expect shipments_with("disputed=true") == [1, 3, 5, 6]
      and shipments_with("disputed=false") == [2, 4]
    expect shipments_with("disputed=false&traveling=true") == [4]
    expect shipments_with("disputed=false&traveling=false") == [2]
    expect shipments_with("disputed=true&reference=A-3") == [3]
    expect shipments_with("disputed=true&reference=A-2").is_empty()

    first = admin().get("/shipments?disputed=true&limit=2")
    expect ids_at(first, "items") == [1, 3]
    expect shipments_with("disputed=true&limit=2&after={first.text_at("next")}") == [5, 6]

    expect admin().get("/report").int_at("shipments_disputed") == 4
    expect admin().get("/report?since=2027-03-02").int_at("shipments_disputed") == 2
  })
}

test "a shipment from before counts could be disputed can now arrive" {
  inserts: List<Sql> = [
    "insert into leg (name, name_key, kind) values ('North', 'north', 'depot')",
    "insert into shipment (reference, sent, packed_by) values ('A-1', 100, 1)",
    """
      insert into stop (shipment_id, leg_id, taken_at, recorded_by, counted, counted_by)
      values (1, 1, now(), 1, 9, 1)
      """,
  ]
  with_stored_rows(inserts, migrations: 7, () => {
    expect disputed_in(admin().get("/shipments/1")) == [false]
    expect disputed_in(arrive(admin(), 1, 90)) == [true]
  })
}
