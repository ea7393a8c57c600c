// Which legs the report lists as over their allowance.
import keys { KeyChecks }
import server/scenarios
import ../examples { harbor, north, rapid, swift }
import ../main { test_keys, with_server }
import ./calls { add_legs_up_to, admin, arrive, deliver, send, take_over }
import ./replies { both_at_2_percent, lows_in, names_over, ranking_in }

with scenarios
with Keys, KeyChecks = test_keys()

const both_at_0: Str = "depot_allowance=0&carrier_allowance=0"

fn deliver_ten_by_each_leg() {
  add_legs_up_to(rapid)
  for (leg, arrived) in [(north, 95), (harbor, 100), (swift, 90), (rapid, 80)] {
    deliver([leg], arrived)
  }
}

test "each kind of leg is held to its own allowance, which changes nothing else" {
  with_server(() => {
    deliver_ten_by_each_leg()
    plain = admin().get("/report")
    expect lows_in(plain) == [0.1665, 0.0824, 0.0376, 0.0000]

    of_north = `{"id":1,"name":"North","kind":"depot"}`
    of_swift = `{"id":2,"name":"Swift","kind":"carrier"}`
    of_rapid = `{"id":4,"name":"Rapid","kind":"carrier"}`
    for (query, over) in [
      (both_at_2_percent, "[{of_rapid},{of_swift},{of_north}]"),
      ("carrier_allowance=0.02", "[{of_rapid},{of_swift}]"),
      ("depot_allowance=0.02", "[{of_north}]"),
      ("", "[]"),
    ] {
      report = admin().get("/report?{query}")
      expect report.json_at("over_allowance") == over
      expect report.body.replace(`"over_allowance":` + over, `"over_allowance":[]`) == plain.body
    }
  })
}

test "a leg is only over if its low, as shown, is above the allowance" {
  with_server(() => {
    deliver_ten_by_each_leg()
    expect names_over("carrier_allowance=0.09") == ["Rapid"]
    expect names_over("carrier_allowance=0.0824") == ["Rapid"]
    expect names_over("carrier_allowance=0.0823") == ["Rapid", "Swift"]
    expect names_over("carrier_allowance=0.1&depot_allowance=0.03") == ["Rapid", "North"]
    expect names_over("depot_allowance=0") == ["North"]
    expect names_over("depot_allowance=1&carrier_allowance=1").is_empty()
  })
}

test "the legs that are over follow the evidence, the period and corrections" {
  with_server(() => {
    add_legs_up_to(rapid)
    deliver([swift], 90, cartons: 1)
    expect lows_in(admin().get("/report")) == [0.0059]
    expect names_over("carrier_allowance=0.02").is_empty()

    deliver([swift], 90, cartons: 9, batch: "B")
    expect names_over("carrier_allowance=0.02") == ["Swift"]
    expect names_over("carrier_allowance=0.02&since=2027-03-01") == ["Swift"]
    expect names_over("carrier_allowance=0.02&since=2027-03-02").is_empty()

    for id in 1..=10 { expect arrive(admin(), id, 100).status() == 200 }
    expect names_over(both_at_0).is_empty()
  })
}

test "a leg that skips its scans is over, for as long as the plans name it" {
  with_server(() => {
    add_legs_up_to(rapid)
    deliver([north], 100)
    planned = List.filled_by(10, i => send("planned {i}", [north], plan: [north, swift]))
    for id in planned { expect arrive(admin(), id, 90).status() == 200 }
    expect names_over(both_at_2_percent) == ["Swift"]
    expect lows_in(admin().get("/report"))[0] == 0.0824

    for id in planned {
      expect admin().delete("/shipments/{id}/plan").status() == 200
    }

    expect names_over(both_at_2_percent) == ["North"]
    expect lows_in(admin().get("/report")) == [0.0303]
  })
}

test "no leg of an indistinguishable group is over, until a count tells them apart" {
  with_server(() => {
    add_legs_up_to(rapid)
    partner = each(harbor, swift)
    deliver([north, partner], 50)
    deliver([rapid], 90)
    report = admin().get("/report")
    expect ranking_in(report) == [([north, partner], 0.5000), ([rapid], 0.1000)]
    expect lows_in(report)[0] != 0.0000
    for query in [both_at_0, "carrier_allowance=0"] { expect names_over(query) == ["Rapid"] }
    expect names_over("depot_allowance=0").is_empty()

    id = send("counted", [north])
    _ = take_over(admin(), id, partner, counted: 50)
    _ = arrive(admin(), id, 50)
    expect names_over(both_at_2_percent) == ["North", "Rapid"]
  })
}
