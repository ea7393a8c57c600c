// Cartons that vanish, or arrive nearly empty.
import keys { KeyChecks }
import sql
import server/scenarios
import ../examples { harbor, north, rapid, swift }
import ../main { test_keys, with_server, with_stored_rows }
import ./calls { add_legs_up_to, admin, arrive, deliver, pack, send, take_over }
import ./replies { both_at_2_percent, figure_of, ids_at, lows_in, names_over }

with scenarios
with Keys, KeyChecks = test_keys()

test "one carton doesn't get a clean leg listed, however its arrival is corrected" {
  inserts: List<Sql> = [
    """
      insert into leg (name, name_key, kind)
      values ('North', 'north', 'depot'), ('Swift', 'swift', 'carrier'), ('Harbor', 'harbor', 'depot')
      """,
    """
      insert into shipment (reference, sent, plan, packed_by, arrived, received_by, arrived_at)
      select n, 100, array[{harbor}::bigint, {swift}::bigint], 1, 95, 1, now()
      from generate_series(1, 1000) n
      """,
  ]
  with_stored_rows(inserts, () => {
    deliver([north, swift], 100, cartons: 20)
    deliver([north], 100, cartons: 20)
    id = send("last", [north, swift])
    _ = arrive(admin(), id, 0)
    expect names_over(both_at_2_percent) == ["Harbor"]

    for units in [1, 30] {
      expect arrive(admin(), id, units).status() == 200
      report = admin().get("/report?{both_at_2_percent}")
      expect not ids_at(report, "over_allowance").has(swift)
      expect report.int_at("units_lost") == 5100 - units
      expect figure_of(report, swift, "low") == 0.0 and figure_of(report, harbor, "high") >= 0.05
    }
  })
}

test "a nearly empty carton on another route can take a leg off the list, and a vanished one can't" {
  with_server(() => {
    add_legs_up_to(rapid)
    deliver([swift], 90)
    id = pack(admin(), "large", 1000).int_at("id")
    _ = take_over(admin(), id, rapid)
    _ = arrive(admin(), id, 0)
    expect names_over(both_at_2_percent) == ["Rapid", "Swift"]
    expect lows_in(admin().get("/report")) == [0.1465, 0.0824]

    _ = arrive(admin(), id, 1)
    expect names_over(both_at_2_percent) == ["Rapid"]
    expect figure_of(admin().get("/report"), swift, "low") == 0.0071
  })
}
