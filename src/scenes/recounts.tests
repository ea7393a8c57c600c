// Counts on a leg's later scan in a row.
import keys { KeyChecks }
import server/scenarios
import ../examples { harbor, north, rapid, swift }
import ../main { test_keys, with_server }
import ./calls { add_legs_up_to, admin, arrive, deliver, put_count, send, take_over }
import ./replies {
  both_at_2_percent, figure_of, groups_in, names_over, parts_in, ranking_in, scans_missed_in,
}

with scenarios
with Keys, KeyChecks = test_keys()

test "a custody record that's sent twice doesn't put the blame on the next leg" {
  with_server(() => {
    add_legs_up_to(swift)
    for round in 0..3 {
      id = send("A-{round}", [])
      for _ in 0..2 {
        expect take_over(admin(), id, north, counted: 100).status() == 201
      }

      _ = take_over(admin(), id, swift)
      _ = arrive(admin(), id, 90)
    }

    report = admin().get("/report")
    expect report.json_at("ranking.0.indistinguishable") == "true"
    expect report.int_at("ranking.0.units_handled") == 300
  })
}

test "a leg isn't listed for units that were counted on the next leg's second scan" {
  with_server(() => {
    add_legs_up_to(rapid)
    deliver([swift], 100)
    for i in 0..10 {
      id = send("recounted {i}", [north, swift])
      _ = take_over(admin(), id, swift, counted: 100)
      expect parts_in(arrive(admin(), id, 90)) == [([north, swift], 100, 100), ([swift], 100, 90)]
    }

    report = admin().get("/report")
    expect names_over(both_at_2_percent) == ["Swift"] and figure_of(report, north, "low") == 0.0
    expect ranking_in(report) == [([swift], 0.0500), ([north], 0.0000)]
    expect report.int_at("ranking.0.units_handled") == 2000
  })
}

test "a disputed count on a second scan clears nobody, until a manager corrects it" {
  with_server(() => {
    add_legs_up_to(rapid)
    deliver([swift], 100)
    counts = List.filled_by(10, i => {
      id = send("recounted {i}", [north, swift])
      stop_id = take_over(admin(), id, swift, counted: 80).int_at("stops.2.id")
      _ = arrive(admin(), id, 90)
      "/shipments/{id}/stops/{stop_id}/count"
    })

    expect admin().get("/report").int_at("shipments_disputed") == 10
    expect names_over(both_at_2_percent) == ["North"]

    for count in counts { expect put_count(admin(), count, 100).status() == 200 }
    expect admin().get("/report").int_at("shipments_disputed") == 0
    expect names_over(both_at_2_percent) == ["Swift"]
  })
}

test "what goes missing after a count on a second scan may fall on a leg that missed its scan" {
  with_server(() => {
    add_legs_up_to(rapid)
    deliver([swift], 100)
    for i in 0..10 {
      id = send("recounted {i}", [north, swift], plan: [north, swift, harbor])
      _ = take_over(admin(), id, swift, counted: 100)
      expect parts_in(arrive(admin(), id, 90))
        == [([north, swift], 100, 100), ([swift, harbor], 100, 90)]
    }

    report = admin().get("/report")
    expect names_over(both_at_2_percent) == ["Harbor"]
    expect figure_of(report, harbor, "low") == 0.0824
    expect groups_in(report)[0] == [harbor] and scans_missed_in(report)[0] == 10
  })
}
