// What a handler can still record once a shipment has arrived.
import keys { KeyChecks }
import tasks
import server/scenarios
import ../examples { harbor, north, swift }
import ../ledger { Action }
import ../main { test_keys, with_server }
import ./calls { add_crew, admin, arrive, put_count, send, send_action, take_over }
import ./replies { is_conflict, parts_in, ranking_in }

with scenarios
with Keys, KeyChecks = test_keys()

test "a handler can't clear their leg by filling in counts after the arrivals" {
  with_server(() => {
    (nan, sam, _, eve) = add_crew()
    counts = List.filled_by(10, i => {
      id = send("A-{i}", [])
      _ = take_over(nan, id, north)
      stop_id = take_over(sam, id, swift).int_at("stops.1.id")
      _ = arrive(eve, id, 90)
      "/shipments/{id}/stops/{stop_id}/count"
    })

    for count in counts {
      refused = put_count(sam, count, 90)
      expect is_conflict(refused, "already_arrived") and refused.contains("Ask a manager")
    }

    expect ranking_in(admin().get("/report")) == [([north, swift], 0.1000)]

    added = put_count(admin(), counts[0], 90)
    expect added.status() == 200 and parts_in(added) == [([north], 100, 90), ([swift], 90, 90)]
    repeated = put_count(sam, counts[0], 90)
    expect repeated.status() == 200 and repeated.body == added.body
    expect is_conflict(put_count(sam, counts[0], 95), "already_counted")
    for count in counts[..2] { expect put_count(nan, count, 90).status() == 403 }
  })
}

test "a handler can't backdate custody onto a carton that has arrived" {
  with_server(() => {
    (nan, sam, hal, eve) = add_crew()
    times = List.filled_by(2, i => {
      id = send("A-{i}", [])
      _ = take_over(hal, id, harbor)
      copy arrive(eve, id, 100).text_at("stops.0.taken_at")
    })

    for taken_at in [some(times[0][..]), none, some("2999-01-01T00:00:00Z")] {
      refused = take_over(sam, 1, swift, taken_at: taken_at)
      expect is_conflict(refused, "already_arrived") and refused.contains("Ask a manager")
    }

    expect take_over(nan, 1, swift, taken_at: times[0]).status() == 403
    expect admin().get("/shipments/1").int_at("stops.size") == 1

    expect admin().delete("/shipments/1/arrival").status() == 200
    expect take_over(sam, 1, swift, taken_at: times[0]).status() == 201
    expect take_over(admin(), 2, swift, taken_at: times[1]).status() == 201
  })
}

test "a handler's record that races the arrival is either in its reply, or refused" {
  action = each(
    Action.count(0, 95),
    Action.take_over(north, none, true),
    Action.take_over(north, 95, false),
  )
  with_server(() => {
    (nan, _, _, eve) = add_crew()
    id = send("A-1", [north])
    before = admin().get("/shipments/{id}").json_at("stops")
    (recorded, arrived) = simulate(
      only: [],
      () => tasks.all(() => send_action(nan, id, action), () => arrive(eve, id, 90)),
    )

    expect arrived.status() == 200 and admin().get("/shipments/{id}").body == arrived.body
    if arrived.json_at("stops") == before {
      expect is_conflict(recorded, "already_arrived")
    } else {
      expect recorded.json_at("stops") == arrived.json_at("stops")
      expect recorded.json_at("arrived") == "null"
    }
  })
}
