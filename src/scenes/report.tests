// The report's ranking, its totals and its suggested count.
import keys { KeyChecks }
import server/scenarios { day, move_clock }
import ../examples { harbor, north, rapid, swift }
import ../main { test_keys, with_server }
import ./calls { add_account, add_leg, add_legs_up_to, admin, arrive, send, take_over }

with scenarios
with Keys, KeyChecks = test_keys()

test "only a manager sees the report, which starts empty" {
  with_server(() => {
    for client in [
      add_account("pat", "packer"),
      add_account("hal", "handler", add_leg("North")),
      add_account("eve", "event_staff"),
    ] {
      expect client.get("/report").status() == 403
    }

    report = admin().get("/report")
    expect report.json_at("ranking") == "[]" and report.json_at("next_count") == "null"
    expect report.text_at("legs_without_evidence.0.name") == "North"
  })
}

test "the report finds the leg that loses things, and ignores what's traveling" {
  with_server(() => {
    add_legs_up_to(rapid)
    for round in 0..3 {
      for depot in [north, harbor] {
        _ = arrive(admin(), send("{round} {depot} swift", [depot, swift]), 90)
        _ = arrive(admin(), send("{round} {depot} rapid", [depot, rapid]), 100)
      }
    }

    before = admin().get("/report")
    expect before.int_at("shipments_arrived") == 12 and before.int_at("units_lost") == 60
    expect before.text_at("ranking.0.legs.0.name") == "Swift"
    expect before.json_at("ranking.0.loss_rate") == "0.1000"
    expect before.json_at("ranking.0.indistinguishable") == "false"
    expect before.int_at("ranking.0.units_handled") == 600
    expect before.json_at("ranking.0.low") != "0.0000"
    expect before.int_at("ranking.3.rank") == 2 and before.json_at("ranking.3.low") == "0.0000"

    _ = take_over(admin(), send("light", [north]), add_leg("Ferry"), counted: 10)
    move_clock(day * 400)
    after = admin().get("/report")
    expect after.int_at("shipments_traveling") == 1 and after.int_at("units_lost") == 60
    expect after.json_at("ranking") == before.json_at("ranking")
    expect after.text_at("legs_without_evidence.0.name") == "Ferry"
  })
}

test "the suggested count tells two indistinguishable legs apart" {
  with_server(() => {
    add_legs_up_to(harbor)
    for round in 0..3 {
      _ = arrive(admin(), send("long {round}", [harbor, north, swift]), 90)
      _ = arrive(admin(), send("short {round}", [harbor]), 100)
    }

    before = admin().get("/report")
    expect before.json_at("ranking.0.indistinguishable") == "true"
    expect before.int_at("ranking.0.legs.size") == 2 and before.int_at("ranking.size") == 2
    expect before.int_at("next_count.from.id") == north
      and before.int_at("next_count.to.id") == swift
    expect before.int_at("next_count.legs_before.size") == 2

    id = send("counted", [harbor, north])
    _ = take_over(admin(), id, swift, counted: 90)
    _ = arrive(admin(), id, 90)
    after = admin().get("/report")
    expect after.json_at("ranking.0.indistinguishable") == "false"
    expect after.int_at("ranking.0.legs.0.id") == north and after.int_at("ranking.size") == 3
  })
}

test "the report puts a late record in its place on the route" {
  with_server(() => {
    add_legs_up_to(swift)
    id = send("A-1", [])
    _ = take_over(admin(), id, swift, counted: 80)
    _ = arrive(admin(), id, 80)
    expect admin().get("/report").int_at("units_unattributed") == 20

    _ = take_over(admin(), id, north, taken_at: "2027-03-01T08:00:00Z")
    report = admin().get("/report")
    expect report.int_at("units_unattributed") == 0
    expect report.text_at("ranking.0.legs.0.name") == "North"
    expect report.json_at("ranking.0.loss_rate") == "0.2000"
  })
}
