// Scans and counts on the way, and how a manager corrects them.
import keys { KeyChecks }
import tasks
import server/db
import server/scenarios { move_clock }
import server/test_db
import ../examples { harbor, north, swift }
import ../main { test_keys, with_server }
import ./calls {
  add_account, add_leg, add_legs_up_to, admin, arrive, pack, put_count, send, take_over,
}
import ./replies { disputed_in }

with scenarios
with Keys, KeyChecks = test_keys()

test "a count on the way divides the shortage, once the shipment has arrived" {
  with_server(() => {
    add_legs_up_to(harbor)
    id = pack(admin(), "A-1").int_at("id")
    _ = take_over(admin(), id, north)
    _ = take_over(admin(), id, swift)
    traveling = take_over(admin(), id, harbor, counted: 93)
    expect traveling.json_at("shortage") == "null" and traveling.json_at("parts") == "[]"

    arrived = arrive(admin(), id, 90)
    expect arrived.int_at("shortage") == 10 and arrived.int_at("parts.size") == 2
    expect arrived.json_at("parts.0") == `{"leg_ids":[1,2],"entered":100,"left":93,"lost":7}`
    expect arrived.json_at("parts.1") == `{"leg_ids":[3],"entered":93,"left":90,"lost":3}`
  })
}

test "a handler only records for their own leg, and can't change a count" {
  with_server(() => {
    add_legs_up_to(swift)
    (nan, sam) = (add_account("nan", "handler", north), add_account("sam", "handler", swift))
    (id, other) = (pack(admin(), "A-1").int_at("id"), pack(admin(), "A-2").int_at("id"))
    expect pack(nan, "A-3").status() == 403 and arrive(nan, id, 100).status() == 403
    expect take_over(sam, id, north).text_at("code") == "other_leg"
    expect take_over(admin(), id, 99).text_at("code") == "unknown_leg"

    stop_id = take_over(nan, id, north).int_at("stops.0.id")
    count = "/shipments/{id}/stops/{stop_id}/count"
    for client in [sam, add_account("pat", "packer"), add_account("eve", "event_staff")] {
      expect take_over(client, id, north).status() == 403
      expect put_count(client, count, 99).status() == 403
    }

    expect put_count(nan, "/shipments/{other}/stops/{stop_id}/count", 99).status() == 404
    expect put_count(nan, count, 99).int_at("stops.0.counted_by") == 2
    expect put_count(nan, count, 98).text_at("code") == "already_counted"
    expect put_count(admin(), count, 98).int_at("stops.0.counted_by") == 1
  })
}

// The clock starts on 2027-03-01.
test "a late record takes its place on the route, if it's from before the arrival" {
  with_server(() => {
    add_legs_up_to(swift)
    id = pack(admin(), "A-1").int_at("id")
    expect take_over(admin(), id, north, taken_at: "2999-01-01T00:00:00Z").status() == 400
    _ = take_over(admin(), id, swift, counted: 95)
    _ = arrive(admin(), id, 90)

    move_clock(48h)
    for taken_at in [none, some("2027-03-02T00:00:00Z")] {
      expect take_over(admin(), id, north, taken_at: taken_at).text_at("code") == "already_arrived"
    }

    earlier = "2027-03-01T08:00:00Z"
    expect take_over(admin(), id, north, 94, earlier).text_at("code") == "count_rises"
    late = take_over(admin(), id, north, taken_at: earlier)
    expect late.json_at("parts.0") == `{"leg_ids":[1],"entered":100,"left":95,"lost":5}`
    expect take_over(admin(), id, north, taken_at: "0000-01-01T00:00:00Z").status() == 201
  })
}

test "of two counts on the way that contradict each other and race, one is refused" {
  with_server(() => {
    add_legs_up_to(swift)
    id = send("A-1", [north, swift])
    statuses = simulate(
      only: [],
      () => tasks.all(
        () => put_count(admin(), "/shipments/{id}/stops/1/count", 80).status(),
        () => put_count(admin(), "/shipments/{id}/stops/2/count", 90).status(),
      ),
    )

    expect statuses is (200, 409) | (409, 200)
  })
}

test "a low count that races the arrival is disputed, whichever is recorded first" {
  with_server(() => {
    id = pack(admin(), "A-1").int_at("id")
    stop_id = take_over(admin(), id, add_leg("North")).int_at("stops.0.id")
    (on_the_way, at_the_end) = simulate(
      only: [],
      () => tasks.all(
        () => put_count(admin(), "/shipments/{id}/stops/{stop_id}/count", 80).status(),
        () => arrive(admin(), id, 90).status(),
      ),
    )

    expect (on_the_way, at_the_end) == (200, 200)
    expect disputed_in(admin().get("/shipments/{id}")) == [true]
  })
}

test "of two different counts of one stop, only the first stands" {
  with_server(() => {
    add_legs_up_to(north)
    id = pack(admin(), "A-1").int_at("id")
    handlers = [add_account("nan", "handler", north), add_account("ned", "handler", north)]
    count = "/shipments/{id}/stops/{take_over(admin(), id, north).int_at("stops.0.id")}/count"
    statuses = simulate(
      only: [],
      () => tasks.map_index(2, i => put_count(handlers[i], count, 90 + i).status()),
    )
    winner = statuses.find(200) else panic("neither was saved")
    expect statuses[1 - winner] == 409

    shown = admin().get("/shipments/{id}")
    expect shown.int_at("stops.0.counted") == 90 + winner
      and shown.int_at("stops.0.counted_by") == 2 + winner
  })
}

test "a shipment has room for 50 stops" {
  with_server(() => {
    add_legs_up_to(north)
    id = pack(admin(), "A-1").int_at("id")
    for _ in 0..50 { expect take_over(admin(), id, north).status() == 201 }
    expect take_over(admin(), id, north).text_at("code") == "too_many_stops"
  })
}

fn force_count(stop_id: Int, units: Int) {
  db.transaction(tx => tx.must_change("update stop set counted = {units} where id = {stop_id}"))
}

test "the database itself refuses a count that rises" {
  with_server(() => {
    id = pack(admin(), "A-1").int_at("id")
    _ = take_over(admin(), id, add_leg("North"), counted: 98)
    _ = take_over(admin(), id, add_leg("Swift"), counted: 95)
    _ = arrive(admin(), id, 90)

    with db.Pool = db.new_pool(), db.Db = test_db.of_scene() {
      force_count(2, 96)
      expect force_count(1, 101) fails _
      expect force_count(2, 99) fails _
      force_count(2, 89)  // The arrival disputes it.
      expect db.transaction(tx => tx.must_change("update shipment set arrived = 101")) fails _
    }
  })
}

test "only a manager corrects a record" {
  with_server(() => {
    add_legs_up_to(north)
    (id, other) = (pack(admin(), "A-1").int_at("id"), pack(admin(), "A-2").int_at("id"))
    stop_id = take_over(admin(), id, north, counted: 95).int_at("stops.0.id")
    _ = arrive(admin(), id, 90)
    (shipment, stop) = ("/shipments/{id}", "/shipments/{id}/stops/{stop_id}")

    for client in [
      add_account("pat", "packer"),
      add_account("hal", "handler", north),
      add_account("eve", "event_staff"),
    ] {
      expect put_count(client, "{shipment}/sent", 96).status() == 403
      expect client.delete("{shipment}/arrival").status() == 403
      expect client.delete(stop).status() == 403 and client.delete("{stop}/count").status() == 403
    }

    expect admin().delete("/shipments/{other}/stops/{stop_id}").status() == 404
    expect admin().delete("/shipments/{other}/stops/{stop_id}/count").status() == 404
    expect put_count(admin(), "{shipment}/sent", 94).text_at("code") == "count_rises"

    expect put_count(admin(), "{shipment}/sent", 96).int_at("shortage") == 6
    expect admin().delete("{stop}/count").json_at("parts")
      == `[{"leg_ids":[1],"entered":96,"left":90,"lost":6}]`
    expect admin().delete(stop).json_at("parts.0.leg_ids") == "[]"
    expect admin().delete("{shipment}/arrival").json_at("shortage") == "null"
  })
}
