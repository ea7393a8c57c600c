// These tests run the real server beside an empty database, on a simulated network and clock.
import json
import keys { FakeKeys }
import random
import sql
import tasks
import server/access_test { Customer }
import server/db { Schema }
import server/request_search
import server/scenarios {
  Reply, TestClient, anonymous, as_user, day, kill, move_clock, start, wait,
}
import server/test_db
import ./examples { harbor, north, rapid, swift }
import ./findings { Findings, Rate }
import ./journey { Journey }
import ./ledger { Action, Carton }

with scenarios

const admin_token: Str = "the admin's token for tests"

// The test database accepts any client, so its password is empty.
with Keys, KeyChecks =
  FakeKeys.with_keys([("DATABASE_URL", "".bytes), ("ADMIN_TOKEN", admin_token.bytes)])

fn with_server(scene: fn()) { test_db.run(main, database.Migrations.steps, scene) }

fn with_token(name: Str, token: Str) -> TestClient {
  as_user(name).with_header("authorization", "Bearer {token}")
}

fn admin() -> TestClient { with_token("admin", admin_token) }

// One field from each item of a list in the reply.
fn column<T: json.Json + Owned>(reply: Reply, list: Str, field: Str) -> List<T> {
  List.filled_by(
    reply.int_at("{list}.size"),
    i => json.try_decode<T>(reply.json_at("{list}.{i}.{field}"))
      else panic("{field} has another type"),
  )
}

fn ids_at(reply: Reply, list: Str) -> List<Int> { column<Int>(reply, list, "id") }

// ## Legs

fn post_leg(client: TestClient, name: Str, kind: Str = "depot") -> Reply {
  client.post("/legs", json.object().text("name", name).text("kind", kind).finish())
}

test "a leg needs a name of its own, and a kind" {
  with_server(() => {
    expect post_leg(anonymous(), "North").status() == 401
    expect post_leg(admin(), "North").body == `{"id":1,"name":"North","kind":"depot"}`
    expect post_leg(admin(), " NORTH ").text_at("code") == "name_taken"
    expect post_leg(admin(), " ").status() == 400
    expect admin().post("/legs", `{"name":"Ferry","kind":"boat"}`).status() == 400
  })
}

test "there's room for 200 legs" {
  inserts: Sql = """
    insert into leg (name, name_key, kind) select n, n, 'depot' from generate_series(1, 199) n
    """
  test_db.run(main, database.Migrations.steps, inserts: [inserts], () => {
    expect post_leg(admin(), "North").status() == 201
    expect post_leg(admin(), "South").text_at("code") == "too_many_legs"
  })
}

fn add_leg(name: Str, kind: Str = "depot") -> Int { post_leg(admin(), name, kind).int_at("id") }

// Adds North, Swift, Harbor and Rapid in turn, as far as this one, so that each has its id.
fn add_legs_up_to(last: Int) {
  for (id, name, kind) in [
    (north, "North", "depot"),
    (swift, "Swift", "carrier"),
    (harbor, "Harbor", "depot"),
    (rapid, "Rapid", "carrier"),
  ] {
    if id <= last { expect add_leg(name, kind) == id }
  }
}

// ## Accounts

fn add_account(name: Str, role: Str, leg_id: Int? = none) -> TestClient {
  body = json.object().text("name", name).text("role", role).put("leg_id", leg_id).finish()
  id = admin().post("/accounts", body).int_at("id")
  with_token(name, admin().post("/accounts/{id}/token", "").text_at("token"))
}

test "only a manager manages accounts and legs" {
  with_server(() => {
    staff = [
      add_account("pat", "packer"),
      add_account("hal", "handler", add_leg("North")),
      add_account("eve", "event_staff"),
    ]

    for client in staff {
      expect client.get("/legs").text_at("items.0.name") == "North"
      expect post_leg(client, "South").status() == 403
      expect client.get("/accounts").status() == 403
      expect client.post("/accounts", `{"name":"me","role":"manager"}`).status() == 403
      expect client.post("/accounts/2/token", "").status() == 403
      expect client.delete("/accounts/2/token").status() == 403
    }

    expect add_account("max", "manager").get("/accounts").int_at("items.size") == 5
  })
}

test "a token ends when it's replaced or revoked" {
  with_server(() => {
    first = add_account("pat", "packer")
    second = with_token("pat again", admin().post("/accounts/2/token", "").text_at("token"))
    expect first.get("/legs").status() == 401 and second.get("/legs").status() == 200

    expect admin().delete("/accounts/2/token").status() == 204
    expect second.get("/legs").status() == 401

    expect admin().delete("/accounts/1/token").text_at("code") == "admin_account"
    expect admin().post("/accounts/1/token", "").text_at("code") == "admin_account"
    expect admin().delete("/accounts/9/token").status() == 404
  })
}

test "packers and event staff do their jobs with a new token, and not with the old" {
  with_server(() => {
    (old_pat, old_eve) = (add_account("pat", "packer"), add_account("eve", "event_staff"))
    pat = with_token("pat again", admin().post("/accounts/2/token", "").text_at("token"))
    eve = with_token("eve again", admin().post("/accounts/3/token", "").text_at("token"))
    expect pack(old_pat, "A-1").status() == 401 and pack(pat, "A-1").status() == 201
    expect arrive(old_eve, 1, 90).status() == 401 and arrive(eve, 1, 90).status() == 200
  })
}

// Runs `meanwhile` after the request's headers have arrived, and before its body has. The server
// library only looks at the token again if that takes more than a few seconds.
fn kept_open(client: TestClient, method: Str, path: Str, body: Str, meanwhile: fn()) -> Reply {
  (reply, _) = tasks.all(
    () => client.with_slow_body(2s).call(method, path, body),
    () => {
      wait(1s)
      meanwhile()
    },
  )

  reply
}

test "a revoked manager can't get a new token by a request that they kept open" {
  with_server(() => {
    reply = kept_open(add_account("max", "manager"), "POST", "/accounts/2/token", "\{}", () => {
      expect admin().delete("/accounts/2/token").status() == 204
    })

    expect reply.status() == 401
    expect test_db.rows("select id from account where token_hash is not null").is_empty()
  })
}

test "a handler works for a leg, and nobody else does" {
  with_server(() => {
    add_legs_up_to(north)
    for body in [
      `{"name":"a","role":"handler"}`,
      `{"name":"a","role":"handler","leg_id":2}`,
      `{"name":"a","role":"packer","leg_id":1}`,
    ] {
      expect admin().post("/accounts", body).status() == 400
    }
  })
}

// ## Shipments

fn pack(client: TestClient, reference: Str, sent: Int = 100, plan: [Int]? = none) -> Reply {
  var body = json.object().text("reference", reference).int("sent", sent)
  if plan is some(legs) { body = body.put("plan", copy legs) }
  client.post("/shipments", body.finish())
}

fn put_count(client: TestClient, path: Str, units: Int) -> Reply {
  client.put(path, json.object().int("units", units).finish())
}

fn arrive(client: TestClient, id: Int, units: Int) -> Reply {
  put_count(client, "/shipments/{id}/arrival", units)
}

test "a shipment has no shortage until event staff count it" {
  with_server(() => {
    (pat, eve) = (add_account("pat", "packer"), add_account("eve", "event_staff"))
    expect pack(eve, "A-1").status() == 403
    packed = pack(pat, "A-1")
    expect packed.status() == 201 and packed.json_at("shortage") == "null"
    id = packed.int_at("id")

    expect arrive(pat, id, 90).status() == 403
    expect arrive(eve, id + 1, 90).status() == 404
    expect arrive(eve, id, 90).int_at("shortage") == 10

    kill()
    start([])
    shown = pat.get("/shipments/{id}")
    expect shown.int_at("shortage") == 10
    expect shown.int_at("packed_by") == 2 and shown.int_at("received_by") == 3
  })
}

test "quantities are whole, in range, and never more than was sent" {
  with_server(() => {
    for sent in [0, -1, 1_000_001] { expect pack(admin(), "A-1", sent).status() == 400 }
    expect admin().post("/shipments", `{"reference":"A-1","sent":1.5}`).status() == 400

    id = pack(admin(), "A-1").int_at("id")
    expect pack(admin(), "A-1").text_at("code") == "reference_taken"
    expect arrive(admin(), id, -1).status() == 400
    expect arrive(admin(), id, 101).text_at("code") == "count_rises"
    expect admin().get("/shipments/{id}").json_at("arrived") == "null"
  })
}

test "references that differ in case are different shipments" {
  with_server(() => {
    expect pack(admin(), "A-1").status() == 201
    second = pack(admin(), "a-1")
    expect second.status() == 201 and pack(admin(), "A-1").status() == 409
    expect listed("reference=a-1") == [second.int_at("id")]
  })
}

test "of two different counts of one arrival, only the first stands" {
  with_server(() => {
    staff = [add_account("eve", "event_staff"), add_account("ed", "event_staff")]
    id = pack(admin(), "A-1").int_at("id")
    statuses =
      simulate(only: [], () => tasks.map_index(2, i => arrive(staff[i], id, 90 + i).status()))
    winner = statuses.find(200) else panic("neither was saved")
    expect statuses[1 - winner] == 409

    expect arrive(staff[winner], id, 90 + winner).int_at("arrived") == 90 + winner
    expect arrive(admin(), id, 95).int_at("arrived") == 95
  })
}

test "a retry gets the first reply, even if that was lost" {
  with_server(() => {
    pat = add_account("pat", "packer").with_header("idempotency-key", "k")
    _ = simulate(only: [:lost_reply], () => pack(pat, "A-1"))
    expect pack(pat, "A-1").status() == 201
    expect pat.get("/shipments").int_at("items.size") == 1
  })
}

test "shipments are found by reference, and by whether they're traveling" {
  with_server(() => {
    _ = arrive(admin(), pack(admin(), "A-1").int_at("id"), 100)
    _ = pack(admin(), "A-2")
    for (query, reference) in [
      ("reference=A-2", "A-2"),
      ("traveling=true", "A-2"),
      ("traveling=false", "A-1"),
    ] {
      found = admin().get("/shipments?{query}")
      expect found.int_at("items.size") == 1 and found.text_at("items.0.reference") == reference
    }
  })
}

// ## Custody

fn take_over(
  client: TestClient,
  id: Int,
  leg_id: Int,
  counted: Int? = none,
  taken_at: Str? = none,
) -> Reply {
  body = json.object().int("leg_id", leg_id).put("counted", counted).put("taken_at", taken_at)
  client.post("/shipments/{id}/stops", body.finish())
}

test "a count on the way divides the shortage, once the shipment has arrived" {
  with_server(() => {
    add_legs_up_to(harbor)
    id = pack(admin(), "A-1").int_at("id")
    _ = take_over(admin(), id, north)
    _ = take_over(admin(), id, swift)
    traveling = take_over(admin(), id, harbor, counted: 93)
    expect traveling.json_at("shortage") == "null" and traveling.json_at("parts") == "[]"

    arrived = arrive(admin(), id, 90)
    expect arrived.int_at("shortage") == 10 and arrived.int_at("parts.size") == 2
    expect arrived.json_at("parts.0") == `{"leg_ids":[1,2],"entered":100,"left":93,"lost":7}`
    expect arrived.json_at("parts.1") == `{"leg_ids":[3],"entered":93,"left":90,"lost":3}`
  })
}

test "a handler only records for their own leg, and can't change a count" {
  with_server(() => {
    add_legs_up_to(swift)
    (nan, sam) = (add_account("nan", "handler", north), add_account("sam", "handler", swift))
    (id, other) = (pack(admin(), "A-1").int_at("id"), pack(admin(), "A-2").int_at("id"))
    expect pack(nan, "A-3").status() == 403 and arrive(nan, id, 100).status() == 403
    expect take_over(sam, id, north).text_at("code") == "other_leg"
    expect take_over(admin(), id, 99).text_at("code") == "unknown_leg"

    stop_id = take_over(nan, id, north).int_at("stops.0.id")
    count = "/shipments/{id}/stops/{stop_id}/count"
    for client in [sam, add_account("pat", "packer"), add_account("eve", "event_staff")] {
      expect take_over(client, id, north).status() == 403
      expect put_count(client, count, 99).status() == 403
    }

    expect put_count(nan, "/shipments/{other}/stops/{stop_id}/count", 99).status() == 404
    expect put_count(nan, count, 99).int_at("stops.0.counted_by") == 2
    expect put_count(nan, count, 98).text_at("code") == "already_counted"
    expect put_count(admin(), count, 98).int_at("stops.0.counted_by") == 1
  })
}

// The clock starts on 2027-03-01.
test "a late record takes its place on the route, if it's from before the arrival" {
  with_server(() => {
    add_legs_up_to(swift)
    id = pack(admin(), "A-1").int_at("id")
    expect take_over(admin(), id, north, taken_at: "2999-01-01T00:00:00Z").status() == 400
    _ = take_over(admin(), id, swift, counted: 95)
    _ = arrive(admin(), id, 90)

    move_clock(48h)
    for taken_at in [none, some("2027-03-02T00:00:00Z")] {
      expect take_over(admin(), id, north, taken_at: taken_at).text_at("code") == "already_arrived"
    }

    earlier = "2027-03-01T08:00:00Z"
    expect take_over(admin(), id, north, 94, earlier).text_at("code") == "count_rises"
    late = take_over(admin(), id, north, taken_at: earlier)
    expect late.json_at("parts.0") == `{"leg_ids":[1],"entered":100,"left":95,"lost":5}`
    expect take_over(admin(), id, north, taken_at: "0000-01-01T00:00:00Z").status() == 201
  })
}

test "of two counts on the way that contradict each other and race, one is refused" {
  with_server(() => {
    add_legs_up_to(swift)
    id = send("A-1", [north, swift])
    statuses = simulate(
      only: [],
      () => tasks.all(
        () => put_count(admin(), "/shipments/{id}/stops/1/count", 80).status(),
        () => put_count(admin(), "/shipments/{id}/stops/2/count", 90).status(),
      ),
    )

    expect statuses is (200, 409) | (409, 200)
  })
}

test "a low count that races the arrival is disputed, whichever is recorded first" {
  with_server(() => {
    id = pack(admin(), "A-1").int_at("id")
    stop_id = take_over(admin(), id, add_leg("North")).int_at("stops.0.id")
    (on_the_way, at_the_end) = simulate(
      only: [],
      () => tasks.all(
        () => put_count(admin(), "/shipments/{id}/stops/{stop_id}/count", 80).status(),
        () => arrive(admin(), id, 90).status(),
      ),
    )

    expect (on_the_way, at_the_end) == (200, 200)
    expect disputed_in(admin().get("/shipments/{id}")) == [true]
  })
}

test "of two different counts of one stop, only the first stands" {
  with_server(() => {
    add_legs_up_to(north)
    id = pack(admin(), "A-1").int_at("id")
    handlers = [add_account("nan", "handler", north), add_account("ned", "handler", north)]
    count = "/shipments/{id}/stops/{take_over(admin(), id, north).int_at("stops.0.id")}/count"
    statuses = simulate(
      only: [],
      () => tasks.map_index(2, i => put_count(handlers[i], count, 90 + i).status()),
    )
    winner = statuses.find(200) else panic("neither was saved")
    expect statuses[1 - winner] == 409

    shown = admin().get("/shipments/{id}")
    expect shown.int_at("stops.0.counted") == 90 + winner
      and shown.int_at("stops.0.counted_by") == 2 + winner
  })
}

test "a shipment has room for 50 stops" {
  with_server(() => {
    add_legs_up_to(north)
    id = pack(admin(), "A-1").int_at("id")
    for _ in 0..50 { expect take_over(admin(), id, north).status() == 201 }
    expect take_over(admin(), id, north).text_at("code") == "too_many_stops"
  })
}

fn force_count(stop_id: Int, units: Int) {
  db.transaction(tx => tx.must_change("update stop set counted = {units} where id = {stop_id}"))
}

test "the database itself refuses a count that rises" {
  with_server(() => {
    id = pack(admin(), "A-1").int_at("id")
    _ = take_over(admin(), id, add_leg("North"), counted: 98)
    _ = take_over(admin(), id, add_leg("Swift"), counted: 95)
    _ = arrive(admin(), id, 90)

    with db.Pool = db.new_pool(), db.Db = test_db.of_scene() {
      force_count(2, 96)
      expect force_count(1, 101) fails _
      expect force_count(2, 99) fails _
      force_count(2, 89)  // The arrival disputes it.
      expect db.transaction(tx => tx.must_change("update shipment set arrived = 101")) fails _
    }
  })
}

// ## Corrections

test "only a manager corrects a record" {
  with_server(() => {
    add_legs_up_to(north)
    (id, other) = (pack(admin(), "A-1").int_at("id"), pack(admin(), "A-2").int_at("id"))
    stop_id = take_over(admin(), id, north, counted: 95).int_at("stops.0.id")
    _ = arrive(admin(), id, 90)
    (shipment, stop) = ("/shipments/{id}", "/shipments/{id}/stops/{stop_id}")

    for client in [
      add_account("pat", "packer"),
      add_account("hal", "handler", north),
      add_account("eve", "event_staff"),
    ] {
      expect put_count(client, "{shipment}/sent", 96).status() == 403
      expect client.delete("{shipment}/arrival").status() == 403
      expect client.delete(stop).status() == 403 and client.delete("{stop}/count").status() == 403
    }

    expect admin().delete("/shipments/{other}/stops/{stop_id}").status() == 404
    expect admin().delete("/shipments/{other}/stops/{stop_id}/count").status() == 404
    expect put_count(admin(), "{shipment}/sent", 94).text_at("code") == "count_rises"

    expect put_count(admin(), "{shipment}/sent", 96).int_at("shortage") == 6
    expect admin().delete("{stop}/count").json_at("parts")
      == `[{"leg_ids":[1],"entered":96,"left":90,"lost":6}]`
    expect admin().delete(stop).json_at("parts.0.leg_ids") == "[]"
    expect admin().delete("{shipment}/arrival").json_at("shortage") == "null"
  })
}

// ## The report

// Packs a carton of 100, has these legs scan it, and returns its id. It's still traveling.
fn send(reference: Str, scans: [Int], plan: [Int]? = none) -> Int {
  id = pack(admin(), reference, plan: plan).int_at("id")
  for leg in scans { expect take_over(admin(), id, leg).status() == 201 }
  id
}

test "only a manager sees the report, which starts empty" {
  with_server(() => {
    for client in [
      add_account("pat", "packer"),
      add_account("hal", "handler", add_leg("North")),
      add_account("eve", "event_staff"),
    ] {
      expect client.get("/report").status() == 403
    }

    report = admin().get("/report")
    expect report.json_at("ranking") == "[]" and report.json_at("next_count") == "null"
    expect report.text_at("legs_without_evidence.0.name") == "North"
  })
}

test "the report finds the leg that loses things, and ignores what's traveling" {
  with_server(() => {
    add_legs_up_to(rapid)
    for round in 0..3 {
      for depot in [north, harbor] {
        _ = arrive(admin(), send("{round} {depot} swift", [depot, swift]), 90)
        _ = arrive(admin(), send("{round} {depot} rapid", [depot, rapid]), 100)
      }
    }

    before = admin().get("/report")
    expect before.int_at("shipments_arrived") == 12 and before.int_at("units_lost") == 60
    expect before.text_at("ranking.0.legs.0.name") == "Swift"
    expect before.json_at("ranking.0.loss_rate") == "0.1000"
    expect before.json_at("ranking.0.indistinguishable") == "false"
    expect before.int_at("ranking.0.units_handled") == 600
    expect before.json_at("ranking.0.low") != "0.0000"
    expect before.int_at("ranking.3.rank") == 2 and before.json_at("ranking.3.low") == "0.0000"

    _ = take_over(admin(), send("light", [north]), add_leg("Ferry"), counted: 10)
    move_clock(day * 400)
    after = admin().get("/report")
    expect after.int_at("shipments_traveling") == 1 and after.int_at("units_lost") == 60
    expect after.json_at("ranking") == before.json_at("ranking")
    expect after.text_at("legs_without_evidence.0.name") == "Ferry"
  })
}

test "the suggested count tells two indistinguishable legs apart" {
  with_server(() => {
    add_legs_up_to(harbor)
    for round in 0..3 {
      _ = arrive(admin(), send("long {round}", [harbor, north, swift]), 90)
      _ = arrive(admin(), send("short {round}", [harbor]), 100)
    }

    before = admin().get("/report")
    expect before.json_at("ranking.0.indistinguishable") == "true"
    expect before.int_at("ranking.0.legs.size") == 2 and before.int_at("ranking.size") == 2
    expect before.int_at("next_count.from.id") == north
      and before.int_at("next_count.to.id") == swift
    expect before.int_at("next_count.legs_before.size") == 2

    id = send("counted", [harbor, north])
    _ = take_over(admin(), id, swift, counted: 90)
    _ = arrive(admin(), id, 90)
    after = admin().get("/report")
    expect after.json_at("ranking.0.indistinguishable") == "false"
    expect after.int_at("ranking.0.legs.0.id") == north and after.int_at("ranking.size") == 3
  })
}

test "a custody record that's sent twice doesn't put the blame on the next leg" {
  with_server(() => {
    add_legs_up_to(swift)
    for round in 0..3 {
      id = send("A-{round}", [])
      for _ in 0..2 {
        expect take_over(admin(), id, north, counted: 100).status() == 201
      }

      _ = take_over(admin(), id, swift)
      _ = arrive(admin(), id, 90)
    }

    report = admin().get("/report")
    expect report.json_at("ranking.0.indistinguishable") == "true"
    expect report.int_at("ranking.0.units_handled") == 300
  })
}

test "the report can leave out old shipments" {
  with_server(() => {
    add_legs_up_to(north)
    _ = arrive(admin(), send("old", [north]), 50)
    move_clock(day)
    _ = arrive(admin(), send("new", [north]), 99)
    expect admin().get("/report?since=2027-03-01").int_at("units_lost") == 51
    expect admin().get("/report?since=2027-03-02").int_at("units_lost") == 1
    expect admin().get("/report?since=soon").status() == 400
  })
}

test "the report puts a late record in its place on the route" {
  with_server(() => {
    add_legs_up_to(swift)
    id = send("A-1", [])
    _ = take_over(admin(), id, swift, counted: 80)
    _ = arrive(admin(), id, 80)
    expect admin().get("/report").int_at("units_unattributed") == 20

    _ = take_over(admin(), id, north, taken_at: "2027-03-01T08:00:00Z")
    report = admin().get("/report")
    expect report.int_at("units_unattributed") == 0
    expect report.text_at("ranking.0.legs.0.name") == "North"
    expect report.json_at("ranking.0.loss_rate") == "0.2000"
  })
}

// ## After the arrival

// Adds North, Swift and Harbor, and returns their handlers and a member of event staff.
fn add_crew() -> (TestClient, TestClient, TestClient, TestClient) {
  add_legs_up_to(harbor)
  (
    add_account("nan", "handler", north),
    add_account("sam", "handler", swift),
    add_account("hal", "handler", harbor),
    add_account("eve", "event_staff"),
  )
}

fn is_conflict(reply: Reply, code: Str) -> Bool {
  reply.status() == 409 and reply.text_at("code") == code
}

fn groups_in(report: Reply) -> List<List<Int>> {
  List.filled_by(report.int_at("ranking.size"), i => ids_at(report, "ranking.{i}.legs"))
}

// Each entry's legs and rate.
fn ranking_in(report: Reply) -> List<(List<Int>, Rate)> {
  (groups, rates) = (groups_in(report), column<Rate>(report, "ranking", "loss_rate"))
  List.filled_by(groups.size, i => (groups[i], rates[i]))
}

// Each part's legs, and the counts at its start and its end.
fn parts_in(shipment: Reply) -> List<(List<Int>, Int, Int)> {
  legs = column<List<Int>>(shipment, "parts", "leg_ids")
  (entered, left) =
    (column<Int>(shipment, "parts", "entered"), column<Int>(shipment, "parts", "left"))
  List.filled_by(legs.size, i => (legs[i], entered[i], left[i]))
}

test "a handler can't clear their leg by filling in counts after the arrivals" {
  with_server(() => {
    (nan, sam, _, eve) = add_crew()
    counts = List.filled_by(10, i => {
      id = send("A-{i}", [])
      _ = take_over(nan, id, north)
      stop_id = take_over(sam, id, swift).int_at("stops.1.id")
      _ = arrive(eve, id, 90)
      "/shipments/{id}/stops/{stop_id}/count"
    })

    for count in counts {
      refused = put_count(sam, count, 90)
      expect is_conflict(refused, "already_arrived") and refused.contains("Ask a manager")
    }

    expect ranking_in(admin().get("/report")) == [([north, swift], 0.1000)]

    added = put_count(admin(), counts[0], 90)
    expect added.status() == 200 and parts_in(added) == [([north], 100, 90), ([swift], 90, 90)]
    repeated = put_count(sam, counts[0], 90)
    expect repeated.status() == 200 and repeated.body == added.body
    expect is_conflict(put_count(sam, counts[0], 95), "already_counted")
    for count in counts[..2] { expect put_count(nan, count, 90).status() == 403 }
  })
}

test "a handler can't backdate custody onto a carton that has arrived" {
  with_server(() => {
    (nan, sam, hal, eve) = add_crew()
    times = List.filled_by(2, i => {
      id = send("A-{i}", [])
      _ = take_over(hal, id, harbor)
      copy arrive(eve, id, 100).text_at("stops.0.taken_at")
    })

    for taken_at in [some(times[0][..]), none, some("2999-01-01T00:00:00Z")] {
      refused = take_over(sam, 1, swift, taken_at: taken_at)
      expect is_conflict(refused, "already_arrived") and refused.contains("Ask a manager")
    }

    expect take_over(nan, 1, swift, taken_at: times[0]).status() == 403
    expect admin().get("/shipments/1").int_at("stops.size") == 1

    expect admin().delete("/shipments/1/arrival").status() == 200
    expect take_over(sam, 1, swift, taken_at: times[0]).status() == 201
    expect take_over(admin(), 2, swift, taken_at: times[1]).status() == 201
  })
}

test "a handler's record that races the arrival is either in its reply, or refused" {
  action = each(
    Action.count(0, 95),
    Action.take_over(north, none, true),
    Action.take_over(north, 95, false),
  )
  with_server(() => {
    (nan, _, _, eve) = add_crew()
    id = send("A-1", [north])
    before = admin().get("/shipments/{id}").json_at("stops")
    (recorded, arrived) = simulate(
      only: [],
      () => tasks.all(() => send_action(nan, id, action), () => arrive(eve, id, 90)),
    )

    expect arrived.status() == 200 and admin().get("/shipments/{id}").body == arrived.body
    if arrived.json_at("stops") == before {
      expect is_conflict(recorded, "already_arrived")
    } else {
      expect recorded.json_at("stops") == arrived.json_at("stops")
      expect recorded.json_at("arrived") == "null"
    }
  })
}

// ## Disputed counts

fn disputed_in(shipment: Reply) -> List<Bool> { column<Bool>(shipment, "stops", "disputed") }

fn listed(query: Str) -> List<Int> { ids_at(admin().get("/shipments?{query}"), "items") }

test "a low count is disputed by the arrival, for as long as the records disagree" {
  with_server(() => {
    (nan, sam, _, eve) = add_crew()
    id = send("A-1", [])
    _ = take_over(nan, id, north)
    stop_id = take_over(sam, id, swift, counted: 9).int_at("stops.1.id")

    arrived = arrive(eve, id, 90)
    expect arrived.status() == 200 and arrived.int_at("stops.1.counted") == 9
    expect disputed_in(arrived) == [false, true]
    expect arrived.int_at("shortage") == 10 and parts_in(arrived) == [([north, swift], 100, 90)]
    report = admin().get("/report")
    expect report.int_at("units_lost") == 10 and report.int_at("shipments_disputed") == 1
    expect ranking_in(report) == [([north, swift], 0.1000)]
    expect listed("disputed=true") == [id] and listed("disputed=false").is_empty()
    expect listed("disputed=true&traveling=true").is_empty()
    expect eve.get("/shipments?disputed=maybe").status() == 400

    corrected = put_count(admin(), "/shipments/{id}/stops/{stop_id}/count", 90)
    expect disputed_in(corrected) == [false, false]
    expect parts_in(corrected) == [([north], 100, 90), ([swift], 90, 90)]
    expect admin().get("/report").int_at("shipments_disputed") == 0

    raised = arrive(admin(), id, 91)
    expect raised.status() == 200 and disputed_in(raised) == [false, true]
    expect parts_in(raised) == [([north, swift], 100, 91)]

    traveling = admin().delete("/shipments/{id}/arrival")
    expect disputed_in(traveling) == [false, false] and parts_in(traveling).is_empty()
    expect admin().get("/report").int_at("shipments_disputed") == 0
  })
}

test "a disputed count of 0 is passed over, and the other counts stand" {
  with_server(() => {
    (nan, sam, hal, eve) = add_crew()
    id = send("A-1", [])
    _ = take_over(nan, id, north)
    _ = take_over(sam, id, swift, counted: 95)
    _ = take_over(hal, id, harbor, counted: 0)

    arrived = arrive(eve, id, 90)
    expect arrived.status() == 200 and disputed_in(arrived) == [false, false, true]
    expect parts_in(arrived) == [([north], 100, 95), ([swift, harbor], 95, 90)]
    report = admin().get("/report")
    expect ranking_in(report) == [([swift, harbor], 0.0526), ([north], 0.0500)]
    expect report.json_at("legs_without_evidence") == "[]"
  })
}

test "counts on the way still can't rise, and nor can more arrive than was sent" {
  with_server(() => {
    (nan, sam, _, eve) = add_crew()
    id = send("A-1", [])
    _ = take_over(nan, id, north, counted: 9)
    expect is_conflict(take_over(sam, id, swift, counted: 95), "count_rises")
    expect take_over(sam, id, swift, counted: 8).status() == 201
    expect is_conflict(arrive(eve, id, 101), "count_rises")

    arrived = arrive(eve, id, 100)
    expect arrived.status() == 200 and disputed_in(arrived) == [true, true]
    expect parts_in(arrived) == [([north, swift], 100, 100)]
    report = admin().get("/report")
    expect report.int_at("shipments_disputed") == 1
    expect report.int_at("units_lost") == 0 and report.int_at("units_unattributed") == 0

    expect is_conflict(put_count(admin(), "/shipments/{id}/sent", 99), "count_rises")
    second_count = "/shipments/{id}/stops/{arrived.int_at("stops.1.id")}/count"
    expect is_conflict(put_count(admin(), second_count, 100), "count_rises")
  })
}

test "disputed shipments are found with the other filters, by page and by period" {
  with_server(() => {
    add_legs_up_to(north)
    for i, counted in [9, 90, 89, 9, 0, 9] {
      id = send("A-{i + 1}", [])
      _ = take_over(admin(), id, north, counted: counted)
      if id != 4 { _ = arrive(admin(), id, 90) }
      if id == 3 { move_clock(day) }
    }

    expect listed("disputed=true") == [1, 3, 5, 6] and listed("disputed=false") == [2, 4]
    expect listed("disputed=false&traveling=true") == [4]
    expect listed("disputed=false&traveling=false") == [2]
    expect listed("disputed=true&reference=A-3") == [3]
    expect listed("disputed=true&reference=A-2").is_empty()

    first = admin().get("/shipments?disputed=true&limit=2")
    expect ids_at(first, "items") == [1, 3]
    expect listed("disputed=true&limit=2&after={first.text_at("next")}") == [5, 6]

    expect admin().get("/report").int_at("shipments_disputed") == 4
    expect admin().get("/report?since=2027-03-02").int_at("shipments_disputed") == 2
  })
}

test "a shipment from before counts could be disputed can now arrive" {
  inserts: List<Sql> = [
    "insert into leg (name, name_key, kind) values ('North', 'north', 'depot')",
    "insert into shipment (reference, sent, packed_by) values ('A-1', 100, 1)",
    """
      insert into stop (shipment_id, leg_id, taken_at, recorded_by, counted, counted_by)
      values (1, 1, now(), 1, 9, 1)
      """,
  ]
  test_db.run(main, database.Migrations.steps[..7], inserts: inserts, () => {
    expect disputed_in(admin().get("/shipments/1")) == [false]
    expect disputed_in(arrive(admin(), 1, 90)) == [true]
  })
}

// ## Plans

fn put_plan(client: TestClient, id: Int, plan: [Int]) -> Reply {
  client.put("/shipments/{id}/plan", json.object().put("plan", copy plan).finish())
}

fn north_and_swift_in_turn(size: Size) -> List<Int> {
  List.filled_by(size, i => [north, swift][i % 2])
}

// The legs that a shipment missed, or none if it's off plan.
fn missed_in(shipment: Reply) -> List<Int>? {
  if shipment.json_at("off_plan") == "false" {
    return json.decode<List<Int>>(shipment.json_at("missed_leg_ids"))
  }

  expect shipment.json_at("off_plan") == "true" and shipment.json_at("missed_leg_ids") == "[]"
  none
}

fn is_off_plan(shipment: Reply) -> Bool { missed_in(shipment) is none }

test "a plan has 1 to 50 legs that exist, and none twice in a row" {
  with_server(() => {
    (nan, _, _, _) = add_crew()
    pat = add_account("pat", "packer")
    id = pack(pat, "A-1").int_at("id")
    malformed: List<List<Int>> = [
      [],
      north_and_swift_in_turn(51),
      [north, north],
      [swift, north, north],
    ]
    for plan in malformed {
      expect pack(pat, "A-2", plan: plan).status() == 400
      expect put_plan(admin(), id, plan).status() == 400
    }

    for refused in [pack(pat, "A-2", plan: [north, 999]), put_plan(admin(), id, [north, 999])] {
      expect refused.status() == 400 and refused.text_at("code") == "unknown_leg"
    }

    for body in ["\{}", `{"plan":null}`, `{"plan":[1,null]}`, `{"plan":["North"]}`] {
      expect admin().put("/shipments/{id}/plan", body).status() == 400
    }

    expect listed("") == [id]
    unplanned = pat.get("/shipments/{id}")
    expect unplanned.json_at("plan") == "null" and missed_in(unplanned) == []

    longest = put_plan(admin(), id, north_and_swift_in_turn(50))
    expect longest.status() == 200 and longest.int_at("plan.size") == 50
    expect take_over(nan, id, north).status() == 201

    expect put_plan(admin(), 99, [north]).status() == 404
      and put_plan(admin(), 99, [999]).status() == 404
    expect admin().delete("/shipments/99/plan").status() == 404
  })
}

test "once a carton is packed, only a manager changes its plan" {
  with_server(() => {
    (nan, _, _, eve) = add_crew()
    pat = add_account("pat", "packer")
    expect pack(pat, "A-1", plan: [swift, harbor, swift]).json_at("plan")
      == "[{swift},{harbor},{swift}]"
    expect pat.post("/shipments", `{"reference":"A-2","sent":5,"plan":null}`).status() == 201
    for client in [pat, nan, eve] {
      for id in 1..=2 {
        expect put_plan(client, id, [north]).status() == 403
        expect client.delete("/shipments/{id}/plan").status() == 403
      }
    }

    expect is_conflict(pack(pat, "A-1", plan: [north]), "reference_taken")
    expect arrive(eve, 1, 90).json_at("plan") == "[{swift},{harbor},{swift}]"
    list = nan.get("/shipments")
    expect list.json_at("items.0.plan") == "[{swift},{harbor},{swift}]"
      and list.json_at("items.1.plan") == "null"

    expect put_plan(admin(), 1, [harbor, north]).json_at("plan") == "[{harbor},{north}]"
    for _ in 0..2 {
      expect admin().delete("/shipments/1/plan").json_at("plan") == "null"
    }
  })
}

// ## Missed scans

fn scans_missed_in(report: Reply) -> List<Int> { column<Int>(report, "ranking", "scans_missed") }

// The ids on each page of a list of shipments.
fn pages_of(query: Str) -> List<List<Int>> {
  var page = admin().get("/shipments?{query}"), pages: List<List<Int>> = [ids_at(page, "items")]
  while page.contains(`"next":"`) {
    page = admin().get("/shipments?{query}&after={page.text_at("next")}")
    pages.push(ids_at(page, "items"))
  }

  pages
}

test "a leg can't move the blame by skipping the scan on the cartons that it robs" {
  with_server(() => {
    (_, _, _, eve) = add_crew()
    for i in 0..10 {
      _ = arrive(eve, send("whole {i}", [north, swift], plan: [north, swift]), 100)
      robbed = arrive(eve, send("robbed {i}", [north], plan: [north, swift]), 90)
      expect robbed.int_at("stops.size") == 1 and missed_in(robbed) == [swift]
      expect parts_in(robbed) == [([north, swift], 100, 90)]
    }

    report = admin().get("/report")
    expect ranking_in(report) == [([north, swift], 0.0500)] and scans_missed_in(report) == [10]
    expect report.json_at("ranking.0.low") == "0.0303"
    expect report.json_at("ranking.0.high") == "0.0763"
    expect report.int_at("next_count.from.id") == north
      and report.int_at("next_count.to.id") == swift

    robbed = List.filled_by(10, i => 2 * i + 2)
    expect listed("missed_by={swift}") == robbed and listed("missed_by={north}").is_empty()
    expect pages_of("missed_by={swift}&limit=3") == [[2, 4, 6], [8, 10, 12], [14, 16, 18], [20]]
    expect pages_of("missed_by={swift}&limit=5") == [robbed[..5], robbed[5..]]

    for id in robbed {
      expect admin().delete("/shipments/{id}/plan").status() == 200
    }

    unplanned = admin().get("/report")
    expect ranking_in(unplanned) == [([north], 0.0500), ([swift], 0.0000)]
    expect scans_missed_in(unplanned) == [0, 0]
  })
}

test "a leg that was passed over is missed, until a manager adds its scan" {
  with_server(() => {
    (nan, sam, hal, eve) = add_crew()
    id = send("A-1", [], plan: [north, swift, harbor])
    expect missed_in(take_over(nan, id, north)) == []
    move_clock(day * 2)
    traveling = take_over(hal, id, harbor, counted: 90)
    expect missed_in(traveling) == [swift] and parts_in(traveling).is_empty()
    expect listed("missed_by={swift}&traveling=true") == [id]
    expect ranking_in(admin().get("/report")).is_empty()

    arrived = arrive(eve, id, 85)
    expect parts_in(arrived) == [([north, swift], 100, 90), ([harbor], 90, 85)]
    expect arrived.int_at("stops.size") == 2
    report = admin().get("/report")
    expect ranking_in(report) == [([north, swift], 0.1000), ([harbor], 0.0556)]
      and scans_missed_in(report) == [north, 0]

    between = "2027-03-02T09:00:00Z"
    expect is_conflict(take_over(sam, id, swift, 98, between), "already_arrived")
    mended = take_over(admin(), id, swift, 98, between)
    expect missed_in(mended) == []
    expect parts_in(mended) == [([north], 100, 98), ([swift], 98, 90), ([harbor], 90, 85)]
  })
}

test "a loss before the first scan, or with no scan, is on the planned legs" {
  with_server(() => {
    (_, sam, _, eve) = add_crew()
    _ = take_over(sam, send("A-1", [], plan: [north, swift]), swift, counted: 96)
    first = arrive(eve, 1, 96)
    expect missed_in(first) == [north]
      and parts_in(first) == [([north], 100, 96), ([swift], 96, 96)]
    second = arrive(eve, send("A-2", [], plan: [north, swift]), 90)
    expect missed_in(second) == [north, swift] and parts_in(second) == [([north, swift], 100, 90)]

    report = admin().get("/report")
    expect report.int_at("units_lost") == 14 and report.int_at("units_unattributed") == 0
    expect ranking_in(report) == [([north], 0.0700), ([swift], 0.0000)]
      and scans_missed_in(report) == [swift, north]
    expect ranking_in(admin().get("/report?since=2027-03-02")).is_empty()
  })
}

test "a carton that's off plan is judged by its scans, until its plan is corrected" {
  with_server(() => {
    (nan, _, hal, eve) = add_crew()
    id = send("A-1", [], plan: [north, swift])
    expect take_over(nan, id, north).status() == 201 and take_over(hal, id, harbor).status() == 201
    arrived = arrive(eve, id, 90)
    expect is_off_plan(arrived) and parts_in(arrived) == [([north, harbor], 100, 90)]
    expect is_off_plan(eve.get("/shipments/{send("A-2", [swift, north], plan: [north, swift])}"))
    expect listed("off_plan=true") == [1, 2] and listed("off_plan=false").is_empty()
    report = admin().get("/report")
    expect report.int_at("shipments_off_plan") == 1
      and ids_at(report, "legs_without_evidence") == [swift]

    corrected = put_plan(admin(), id, [north, swift, harbor])
    expect missed_in(corrected) == [swift]
      and parts_in(corrected) == [([north, swift, harbor], 100, 90)]
    expect admin().get("/report").int_at("shipments_off_plan") == 0
  })
}

test "a leg that's planned twice fills as many places as it can, earliest first" {
  with_server(() => {
    (_, sam, _, eve) = add_crew()
    plan = [swift, harbor, swift]
    _ = take_over(sam, send("twice", [swift], plan: plan), swift, counted: 90)
    twice = arrive(eve, 1, 90)
    expect missed_in(twice) == [harbor]
      and parts_in(twice) == [([swift, harbor], 100, 90), ([swift], 90, 90)]
    expect ranking_in(admin().get("/report")) == [([harbor], 0.1000), ([swift], 0.0000)]

    expect missed_in(arrive(eve, send("all", [swift, swift, harbor, swift], plan: plan), 90)) == []
    expect missed_in(arrive(eve, send("once", [swift], plan: plan), 90)) == [harbor, swift]

    id = send("three times", [swift], plan: plan)
    _ = take_over(sam, id, swift, counted: 95)
    _ = take_over(sam, id, swift)
    thrice = arrive(eve, id, 90)
    expect missed_in(thrice) == [harbor]
      and parts_in(thrice) == [([swift], 100, 95), ([swift, harbor, swift], 95, 90)]
  })
}

test "the arrival decides which places after the last scan are missed" {
  with_server(() => {
    (_, _, _, eve) = add_crew()
    id = send("A-1", [north], plan: [north, swift, harbor])
    vanished = arrive(eve, id, 0)
    expect missed_in(vanished) == [swift] and parts_in(vanished) == [([north, swift], 100, 0)]
    expect ids_at(admin().get("/report"), "legs_without_evidence") == [harbor]

    found = arrive(admin(), id, 1)
    expect missed_in(found) == [swift, harbor]
      and parts_in(found) == [([north, swift, harbor], 100, 1)]
    expect missed_in(admin().delete("/shipments/{id}/arrival")) == []

    expect missed_in(arrive(eve, send("unscanned", [], plan: [north, swift]), 0)) == [north]
    expect missed_in(arrive(eve, send("scanned", [north, swift], plan: [north, swift]), 0)) == []
  })
}

test "a place that's missed after a count of 0 only shows once its leg has an entry" {
  with_server(() => {
    (_, sam, _, eve) = add_crew()
    id = send("emptied", [north], plan: [north, swift, harbor])
    _ = take_over(sam, id, swift, counted: 0)
    expect missed_in(arrive(eve, id, 0)) == [harbor]
    before = admin().get("/report")
    expect ranking_in(before) == [([north], 1.0000)]
    expect ids_at(before, "legs_without_evidence") == [swift, harbor]

    _ = arrive(eve, send("whole", [harbor]), 100)
    after = admin().get("/report")
    expect ranking_in(after) == [([north], 1.0000), ([harbor], 0.0000)]
      and scans_missed_in(after) == [0, north]
    expect after.int_at("ranking.1.units_handled") == 100
  })
}

test "a scan whose count is disputed still fills its place" {
  with_server(() => {
    (_, _, hal, eve) = add_crew()
    id = send("A-1", [north], plan: [north, swift, harbor])
    _ = take_over(hal, id, harbor, counted: 9)
    arrived = arrive(eve, id, 90)
    expect disputed_in(arrived) == [false, true] and missed_in(arrived) == [swift]
    expect parts_in(arrived) == [([north, swift, harbor], 100, 90)]
    expect listed("disputed=true&missed_by={swift}") == [id]
  })
}

test "the report only counts misses and strays that have arrived, in its period" {
  with_server(() => {
    (_, _, _, eve) = add_crew()
    for round in 0..2 {
      move_clock(day)
      _ = arrive(eve, send("missed {round}", [harbor], plan: [north, swift, north, harbor]), 90)
      _ = arrive(eve, send("strayed {round}", [north, swift, harbor], plan: [swift]), 90)
      _ = send("missing {round}", [harbor], plan: [north, swift, harbor])
      _ = send("straying {round}", [north], plan: [swift])
    }

    (whole, latest) = (admin().get("/report"), admin().get("/report?since=2027-03-03"))
    expect whole.int_at("shipments_off_plan") == 2 and scans_missed_in(whole) == [6]
    expect latest.int_at("shipments_off_plan") == 1 and scans_missed_in(latest) == [harbor]
  })
}

test "the filters on plans combine with each other and with the rest" {
  with_server(() => {
    (_, _, _, eve) = add_crew()
    _ = send("unplanned", [north])
    _ = send("strayed", [harbor], plan: [north, swift])
    _ = send("traveling", [swift], plan: [north, swift])
    _ = arrive(eve, send("arrived", [swift], plan: [north, swift]), 90)

    expect listed("off_plan=false") == [1, 3, 4] and listed("off_plan=true") == [2]
    expect listed("off_plan=false&missed_by={north}") == [3, 4]
    expect listed("off_plan=true&missed_by={north}").is_empty()
    expect listed("off_plan=false&traveling=false") == [4]
    expect listed("missed_by={north}&reference=traveling") == [3]
    expect listed("missed_by={north}&disputed=true").is_empty()
      and listed("missed_by=999").is_empty()
    expect eve.get("/shipments?missed_by={north}").json_at("items.1")
      == eve.get("/shipments").json_at("items.3")

    for query in ["off_plan=maybe", "missed_by=swift", "missed_by={north}&after=nonsense"] {
      expect eve.get("/shipments?{query}").status() == 400
    }
  })
}

test "a page of shipments that missed a leg is full, however far apart they are" {
  inserts: List<Sql> = [
    "insert into leg (name, name_key, kind) values ('North', 'north', 'depot')",
    """
      insert into shipment (reference, sent, plan, packed_by, arrived, received_by, arrived_at)
      select n, 100, array[1], 1, 90, 1, now() from generate_series(1, 2100) n
      """,
    """
      insert into stop (shipment_id, leg_id, taken_at, recorded_by)
      select id, 1, now(), 1 from shipment where id not in (7, 1000, 1001, 2100)
      """,
  ]
  test_db.run(main, database.Migrations.steps, inserts: inserts, () => {
    expect pages_of("missed_by={north}") == [[7, 1000, 1001, 2100]]
    expect pages_of("missed_by={north}&limit=2") == [[7, 1000], [1001, 2100]]
    expect pages_of("missed_by={north}&limit=3") == [[7, 1000, 1001], [2100]]
  })
}

test "missed places don't use up a shipment's 50 stops" {
  with_server(() => {
    _ = add_crew()
    id = send("A-1", List.filled(50, swift), plan: [harbor] + north_and_swift_in_turn(49))
    arrived = arrive(admin(), id, 90)
    expect arrived.int_at("stops.size") == 50 and arrived.int_at("missed_leg_ids.size") == 26
    expect arrived.int_at("parts.0.leg_ids.size") == 76
  })
}

// ## Allowances

const both_at_2_percent: Str = "depot_allowance=0.02&carrier_allowance=0.02"
const both_at_0: Str = "depot_allowance=0&carrier_allowance=0"

// Sends cartons of 100 along these legs, and counts what arrives in each.
fn deliver(legs: [Int], arrived: Int, cartons: Int = 10, batch: Str = "A") {
  for i in 0..cartons {
    expect arrive(admin(), send("{batch}-{i} {legs}", legs), arrived).status() == 200
  }
}

fn deliver_ten_by_each_leg() {
  add_legs_up_to(rapid)
  for (leg, arrived) in [(north, 95), (harbor, 100), (swift, 90), (rapid, 80)] {
    deliver([leg], arrived)
  }
}

fn names_over(query: Str) -> List<Text> {
  column<Text>(admin().get("/report?{query}"), "over_allowance", "name")
}

fn lows_in(report: Reply) -> List<Rate> { column<Rate>(report, "ranking", "low") }

test "each kind of leg is held to its own allowance, which changes nothing else" {
  with_server(() => {
    deliver_ten_by_each_leg()
    plain = admin().get("/report")
    expect lows_in(plain) == [0.1665, 0.0824, 0.0376, 0.0000]

    of_north = `{"id":1,"name":"North","kind":"depot"}`
    of_swift = `{"id":2,"name":"Swift","kind":"carrier"}`
    of_rapid = `{"id":4,"name":"Rapid","kind":"carrier"}`
    for (query, over) in [
      (both_at_2_percent, "[{of_rapid},{of_swift},{of_north}]"),
      ("carrier_allowance=0.02", "[{of_rapid},{of_swift}]"),
      ("depot_allowance=0.02", "[{of_north}]"),
      ("", "[]"),
    ] {
      report = admin().get("/report?{query}")
      expect report.json_at("over_allowance") == over
      expect report.body.replace(`"over_allowance":` + over, `"over_allowance":[]`) == plain.body
    }
  })
}

test "a leg is only over if its low, as shown, is above the allowance" {
  with_server(() => {
    deliver_ten_by_each_leg()
    expect names_over("carrier_allowance=0.09") == ["Rapid"]
    expect names_over("carrier_allowance=0.0824") == ["Rapid"]
    expect names_over("carrier_allowance=0.0823") == ["Rapid", "Swift"]
    expect names_over("carrier_allowance=0.1&depot_allowance=0.03") == ["Rapid", "North"]
    expect names_over("depot_allowance=0") == ["North"]
    expect names_over("depot_allowance=1&carrier_allowance=1").is_empty()
  })
}

test "the legs that are over follow the evidence, the period and corrections" {
  with_server(() => {
    add_legs_up_to(rapid)
    deliver([swift], 90, cartons: 1)
    expect lows_in(admin().get("/report")) == [0.0059]
    expect names_over("carrier_allowance=0.02").is_empty()

    deliver([swift], 90, cartons: 9, batch: "B")
    expect names_over("carrier_allowance=0.02") == ["Swift"]
    expect names_over("carrier_allowance=0.02&since=2027-03-01") == ["Swift"]
    expect names_over("carrier_allowance=0.02&since=2027-03-02").is_empty()

    for id in 1..=10 { expect arrive(admin(), id, 100).status() == 200 }
    expect names_over(both_at_0).is_empty()
  })
}

test "a leg that skips its scans is over, for as long as the plans name it" {
  with_server(() => {
    add_legs_up_to(rapid)
    deliver([north], 100)
    planned = List.filled_by(10, i => send("planned {i}", [north], plan: [north, swift]))
    for id in planned { expect arrive(admin(), id, 90).status() == 200 }
    expect names_over(both_at_2_percent) == ["Swift"]
    expect lows_in(admin().get("/report"))[0] == 0.0824

    for id in planned {
      expect admin().delete("/shipments/{id}/plan").status() == 200
    }

    expect names_over(both_at_2_percent) == ["North"]
    expect lows_in(admin().get("/report")) == [0.0303]
  })
}

test "no leg of an indistinguishable group is over, until a count tells them apart" {
  with_server(() => {
    add_legs_up_to(rapid)
    partner = each(harbor, swift)
    deliver([north, partner], 50)
    deliver([rapid], 90)
    report = admin().get("/report")
    expect ranking_in(report) == [([north, partner], 0.5000), ([rapid], 0.1000)]
    expect lows_in(report)[0] != 0.0000
    for query in [both_at_0, "carrier_allowance=0"] { expect names_over(query) == ["Rapid"] }
    expect names_over("depot_allowance=0").is_empty()

    id = send("counted", [north])
    _ = take_over(admin(), id, partner, counted: 50)
    _ = arrive(admin(), id, 50)
    expect names_over(both_at_2_percent) == ["North", "Rapid"]
  })
}

test "one carton doesn't get a clean leg listed, however its arrival is corrected" {
  inserts: List<Sql> = [
    """
      insert into leg (name, name_key, kind)
      values ('North', 'north', 'depot'), ('Swift', 'swift', 'carrier'), ('Harbor', 'harbor', 'depot')
      """,
    """
      insert into shipment (reference, sent, plan, packed_by, arrived, received_by, arrived_at)
      select n, 100, array[{harbor}::bigint, {swift}::bigint], 1, 95, 1, now()
      from generate_series(1, 1000) n
      """,
  ]
  test_db.run(main, database.Migrations.steps, inserts: inserts, () => {
    deliver([north, swift], 100, cartons: 20)
    deliver([north], 100, cartons: 20)
    id = send("last", [north, swift])
    _ = arrive(admin(), id, 0)
    expect names_over(both_at_2_percent) == ["Harbor"]

    for units in [1, 30] {
      expect arrive(admin(), id, units).status() == 200
      report = admin().get("/report?{both_at_2_percent}")
      expect not ids_at(report, "over_allowance").has(swift)
      expect report.int_at("units_lost") == 5100 - units
      expect figure_of(report, swift, "low") == 0.0 and figure_of(report, harbor, "high") >= 0.05
    }
  })
}

test "a nearly empty carton on another route can take a leg off the list, and a vanished one can't" {
  with_server(() => {
    add_legs_up_to(rapid)
    deliver([swift], 90)
    id = pack(admin(), "large", 1000).int_at("id")
    _ = take_over(admin(), id, rapid)
    _ = arrive(admin(), id, 0)
    expect names_over(both_at_2_percent) == ["Rapid", "Swift"]
    expect lows_in(admin().get("/report")) == [0.1465, 0.0824]

    _ = arrive(admin(), id, 1)
    expect names_over(both_at_2_percent) == ["Rapid"]
    expect figure_of(admin().get("/report"), swift, "low") == 0.0071
  })
}

// A figure from the entry that the leg has to itself.
fn figure_of(report: Reply, leg: Int, field: Str) -> Rate {
  at = groups_in(report).find([leg]) else panic("the leg has no entry to itself")
  column<Rate>(report, "ranking", field)[at]
}

test "a leg isn't listed for units that were counted on the next leg's second scan" {
  with_server(() => {
    add_legs_up_to(rapid)
    deliver([swift], 100)
    for i in 0..10 {
      id = send("recounted {i}", [north, swift])
      _ = take_over(admin(), id, swift, counted: 100)
      expect parts_in(arrive(admin(), id, 90)) == [([north, swift], 100, 100), ([swift], 100, 90)]
    }

    report = admin().get("/report")
    expect names_over(both_at_2_percent) == ["Swift"] and figure_of(report, north, "low") == 0.0
    expect ranking_in(report) == [([swift], 0.0500), ([north], 0.0000)]
    expect report.int_at("ranking.0.units_handled") == 2000
  })
}

test "a disputed count on a second scan clears nobody, until a manager corrects it" {
  with_server(() => {
    add_legs_up_to(rapid)
    deliver([swift], 100)
    counts = List.filled_by(10, i => {
      id = send("recounted {i}", [north, swift])
      stop_id = take_over(admin(), id, swift, counted: 80).int_at("stops.2.id")
      _ = arrive(admin(), id, 90)
      "/shipments/{id}/stops/{stop_id}/count"
    })

    expect admin().get("/report").int_at("shipments_disputed") == 10
    expect names_over(both_at_2_percent) == ["North"]

    for count in counts { expect put_count(admin(), count, 100).status() == 200 }
    expect admin().get("/report").int_at("shipments_disputed") == 0
    expect names_over(both_at_2_percent) == ["Swift"]
  })
}

test "what goes missing after a count on a second scan may fall on a leg that missed its scan" {
  with_server(() => {
    add_legs_up_to(rapid)
    deliver([swift], 100)
    for i in 0..10 {
      id = send("recounted {i}", [north, swift], plan: [north, swift, harbor])
      _ = take_over(admin(), id, swift, counted: 100)
      expect parts_in(arrive(admin(), id, 90))
        == [([north, swift], 100, 100), ([swift, harbor], 100, 90)]
    }

    report = admin().get("/report")
    expect names_over(both_at_2_percent) == ["Harbor"]
    expect figure_of(report, harbor, "low") == 0.0824
    expect groups_in(report)[0] == [harbor] and scans_missed_in(report)[0] == 10
  })
}

test "an allowance is from 0 to 1, with at most four places, and only a manager may ask" {
  with_server(() => {
    handler = add_account("hal", "handler", add_leg("North"))
    for name in ["depot_allowance", "carrier_allowance"] {
      for bad in ["-0.01", "1.0001", "2", "0.00001", "two", "0.02000", "", "2%25", "NaN", "1e-5"] {
        refused = admin().get("/report?{name}={bad}")
        expect refused.status() == 400 and refused.contains(name)
      }

      for good in ["0", "0.0001", "0.9999", "1", "1.0000", "2e-2"] {
        expect admin().get("/report?{name}={good}").json_at("over_allowance") == "[]"
      }

      for allowance in ["0.02", "two"] {
        expect handler.get("/report?{name}={allowance}").status() == 403
      }
    }

    expect admin().get("/report?since=").status() == 200
  })
}

test "a misspelt query is refused by name, once the caller is known to be a manager" {
  with_server(() => {
    for (query, unknown) in [
      ("carrier_alowance=0.02", "carrier_alowance"),
      ("snce=2027-01-01", "snce"),
      ("carrier_allowance=0.02&until=2027-01-31", "until"),
    ] {
      refused = admin().get("/report?{query}")
      expect refused.status() == 400 and refused.body.contains(unknown)
    }

    for query in ["", "?", "?since=", "?since=2027-01-01&{both_at_2_percent}&"] {
      expect admin().get("/report{query}").status() == 200
    }

    handler = add_account("hal", "handler", add_leg("North"))
    expect handler.get("/report?carrier_alowance=0.02").status() == 403
    expect anonymous().get("/report?carrier_alowance=0.02").status() == 401
    for path in ["/legs", "/shipments", "/accounts"] {
      expect admin().get("{path}?until=2027-01-31").status() == 200
    }
  })
}

test "a name in the report's query is sent once and in lower case, but may be percent-encoded" {
  with_server(() => {
    expect admin().get("/report?carrier_allowance=0.02&carrier_allowance=0.02").status() == 400
    expect admin().get("/report?%73ince=2027-01-01").status() == 200

    refused = admin().get("/report?Since=2027-01-01")
    expect refused.status() == 400 and refused.text_at("field") == "Since"
    expect refused.contains("is unknown. Use since, depot_allowance or carrier_allowance.")
  })
}

// Each name has a letter dropped, added or changed, and may come anywhere among the right ones.
test "the report only answers a query if it has used every name in it" (seed: u32) {
  with_server(() => {
    var rng = random.new(seed)
    known = [("since", "2027-01-01"), ("depot_allowance", "0.02"), ("carrier_allowance", "0.02")]
    for _ in 0..20 {
      (right, value) = known[rng.below(known.size)]
      at = rng.below(right.size)
      slip = ["", "s", "E", "_", "-"][rng.below(5)]
      name = "{right[..at]}{slip}{right[at + rng.below(2)..]}"
      var pairs =
        rng.sample(known, rng.below(4)).filter(pair => pair.0 != name).map(((a, b)) => "{a}={b}")
      is_known = known.any(pair => pair.0 == name)
      ending = if is_known { "={value}" } else { ["={value}"[..], "=", ""][rng.below(3)] }
      pairs.insert(rng.below(pairs.size + 1), name + ending)

      reply = admin().get("/report?{pairs.join("&")}")
      expect reply.status() == if is_known { 200 } else { 400 }
      if not is_known { expect reply.text_at("field") == name }
    }
  })
}

// ## Against a plain model

fn send_action(client: TestClient, id: Int, action: Action) -> Reply {
  match action {
    :take_over(leg, counted, is_late) =>
      take_over(client, id, leg, counted, if is_late { "2027-03-01T08:00:00Z" } else { none })
    :count(stop, units) => put_count(client, "{stop_path(id, stop)}/count", units)
    :arrive(units) => arrive(client, id, units)
    :correct_sent(units) => put_count(client, "/shipments/{id}/sent", units)
    :correct_plan(legs) => put_plan(client, id, legs)
    :remove_plan => client.delete("/shipments/{id}/plan")
    :remove_arrival => client.delete("/shipments/{id}/arrival")
    :remove_stop(stop) => client.delete(stop_path(id, stop))
    :remove_count(stop) => client.delete("{stop_path(id, stop)}/count")
  }
}

// Past the end of the route, it names another shipment's stop, if there is one.
fn stop_path(id: Int, position: Int) -> Text {
  stops = test_db.rows("select id, shipment_id from stop order by taken_at, id")
  stop = stops.filter(row => row[1] == "{id}").get(position)
    else stops.first_where(row => row[1] != "{id}")
  "/shipments/{id}/stops/{stop.map(row => row[0] else "") else "999"}"
}

fn stored_lines() -> List<Text> {
  rows = test_db.rows("""
    select line from (
      select id, null as taken_at, 0 as stop_id, id || ': ' || sent || ' sent by ' || packed_by
        || ' via ' || coalesce(array_to_string(plan, ' '), 'anywhere')
        || ', ' || coalesce(arrived || ' counted by ' || received_by, 'uncounted') as line
      from shipment
      union all
      select shipment_id, taken_at, id, shipment_id || ': leg ' || leg_id || ' by ' || recorded_by
        || ', ' || coalesce(counted || ' counted by ' || counted_by, 'uncounted')
      from stop
    ) lines order by id, taken_at nulls first, stop_id
    """)
  rows.map(row => row[0] else panic("no line is null"))
}

// The trip as if its disputed counts had never been made, and its missed places had been scanned.
fn Carton.journey(self) -> Journey {
  Journey {
    sent: @sent,
    stops: @route().map(custody => journey.Stop {
      leg: custody.leg,
      counted: custody.counted.map(units => journey.Units(units)),
    }),
    arrived: @arrival.map(count => journey.Units(count.units)),
  }
}

fn check_details(reply: Reply, carton: Carton) {
  expect disputed_in(reply) == carton.visits.map(visit => carton.disputes(visit))
  expect parts_in(reply) == carton.parts()
  expect is_off_plan(reply) == carton.is_off_plan()
  expect (missed_in(reply) else []) == carton.missed()
}

fn check_filters(cartons: [Carton]) {
  ids = List.filled_by(cartons.size, i => i + 1)
  for wanted in [true, false] {
    expect listed("disputed={wanted}") == ids.filter(id => cartons[id - 1].is_disputed() == wanted)
    expect listed("off_plan={wanted}") == ids.filter(id => cartons[id - 1].is_off_plan() == wanted)
  }

  for leg in [north, swift, harbor] {
    expect listed("missed_by={leg}") == ids.filter(id => cartons[id - 1].missed().has(leg))
  }
}

// It's left out, 0, or on either side of where a leg stops being over.
fn random_allowance(edit rng: random.Rng, found: Findings) -> Rate? {
  var choices: List<Rate?> = [none, 0]
  for suspect in found.ranking {
    if suspect.low > 0 { choices.extend([suspect.low, suspect.low - 0.0001]) }
  }

  choices[rng.below(choices.size)]
}

// Swift is the only carrier.
fn expected_over(found: Findings, depot: Rate?, carrier: Rate?) -> List<Int> {
  var over = List<Int>()
  for suspect in found.ranking {
    [leg] = suspect.legs else continue
    allowance = (if leg == swift { carrier } else { depot }) else continue
    if suspect.low > allowance { over.push(leg) }
  }

  over
}

// The report's claims start from the journeys, so this checks that it reads the right ones.
fn check_report(cartons: [Carton], edit rng: random.Rng) {
  found = Findings.of(cartons.map(carton => carton.journey()))
  (depot, carrier) = (random_allowance(edit rng, found), random_allowance(edit rng, found))
  var query = List<Text>()
  if depot is some(share) { query.push("depot_allowance={share}") }
  if carrier is some(share) { query.push("carrier_allowance={share}") }
  report = admin().get("/report?{query.join("&")}")
  expect ids_at(report, "over_allowance") == expected_over(found, depot, carrier)

  expect report.int_at("shipments_traveling") == cartons.count(carton => carton.arrival is none)
  expect report.int_at("units_lost")
    == cartons.sum(carton => carton.sent - (carton.arrival?.units else carton.sent))

  check_filters(cartons)
  arrived = cartons.filter(carton => carton.arrival is not none)
  expect report.int_at("shipments_disputed") == cartons.count(carton => carton.is_disputed())
  expect report.int_at("shipments_off_plan") == arrived.count(carton => carton.is_off_plan())
  missed = arrived.flat_map(carton => carton.missed())
  expect scans_missed_in(report)
    == found.ranking.map(suspect => missed.count(leg => suspect.legs.has(leg)))

  expect report.int_at("ranking.size") == found.ranking.size
  for i, suspect in found.ranking {
    entry = "ranking.{i}"
    expect ids_at(report, "{entry}.legs") == suspect.legs
    expect ["loss_rate", "low", "high"].map(field => report.json_at("{entry}.{field}"))
      == ["{suspect.rate}", "{suspect.low}", "{suspect.high}"]
  }

  place = found.next_count else {
    expect report.json_at("next_count") == "null"
    return
  }

  expect report.int_at("next_count.from.id") == place.before.last()
    and report.int_at("next_count.to.id") == place.after.first()
  expect ids_at(report, "next_count.legs_before") == place.before
  expect ids_at(report, "next_count.legs_after") == place.after
  expect report.json_at("next_count.low") == "{findings.rounded(place.loss_before.low)}"
  expect report.json_at("next_count.high") == "{findings.rounded(place.loss_before.high)}"
}

test "whoever sends what, the replies, the records and the report match a plain model" (seed: u32) {
  set_time_limit(2m)
  with_server(() => {
    add_legs_up_to(harbor)
    people = [
      admin(),
      add_account("pat", "packer"),
      add_account("nan", "handler", north),
      add_account("sam", "handler", swift),
      add_account("eve", "event_staff"),
    ]

    var rng = random.new(seed), cartons = List.filled(2, Carton { sent: 6 })
    for id in 1..=2 { expect pack(people[1], "A-{id}", 6).int_at("id") == id }
    for step in 1..=80 {
      (id, (person, action)) = (rng.between(1, 2), ledger.random_call(edit rng))
      reply = send_action(people[Int(person)], id, action)
      expect reply.status() == cartons[id - 1].answer(person, action)
      if reply.status() < 300 { check_details(reply, cartons[id - 1]) }
      expect stored_lines() == cartons[0].lines(1) + cartons[1].lines(2)
      if step % 10 == 0 { check_report(cartons, edit rng) }
    }
  })
}

// Random calls seldom get as far as a disputed count, so these cartons all finish their trips.
test "whatever was counted on the way, any arrival up to what was sent is taken" (seed: u32) {
  set_time_limit(2m)
  with_server(() => {
    (_, _, _, eve) = add_crew()
    var rng = random.new(seed), cartons = List.filled(4, Carton { sent: 6 })
    for i, edit carton in cartons {
      id = pack(admin(), "A-{i}", 6).int_at("id")
      for _ in 0..4 {
        counted: Int? = if rng.chance(0.7) { rng.between(0, 6) } else { none }
        action = Action.take_over(rng.between(north, harbor), counted, rng.chance(0.3))
        expect send_action(admin(), id, action).status() == carton.answer(:manager, action)
      }

      units = rng.between(0, 6)
      arrived = arrive(eve, id, units)
      expect arrived.status() == 200 and carton.answer(:event_staff, :arrive(units)) == 200
      check_details(arrived, carton)
    }

    check_report(cartons, edit rng)
  })
}

// Random scans seldom keep to a plan for long, so these are drawn from it, with a few strays.
test "however a plan is scanned, the replies, the lists and the report match the model" (
  seed: u32,
) {
  set_time_limit(2m)
  with_server(() => {
    _ = add_crew()
    var rng = random.new(seed), cartons = List<Carton>()
    for id in 1..=4 {
      plan = ledger.random_plan(edit rng)
      var carton = Carton { sent: 6, plan }, actions = List<Action>(), left = 6
      check_details(pack(admin(), "A-{id}", 6, plan: plan), carton)
      for leg in plan {
        for _ in 0..[0, 0, 1, 1, 2][rng.below(5)] {
          if rng.chance(0.3) { left = rng.between(0, left) }
          counted: Int? = if rng.chance(0.4) { left } else { none }
          actions.push(:take_over(leg, counted, rng.chance(0.1)))
        }
      }

      if rng.chance(0.8) {
        actions.push(:arrive([0, left, rng.between(0, 6)][rng.below(3)]))
      }

      for action in actions {
        reply = send_action(admin(), id, action)
        expect reply.status() == carton.answer(:manager, action)
        if reply.status() < 300 { check_details(reply, carton) }
      }

      cartons.push(carton)
    }

    check_report(cartons, edit rng)
  })
}

test "a scan that races a new plan is judged by it, and neither is refused" {
  with_server(() => {
    (_, _, hal, _) = add_crew()
    id = send("A-1", [north], plan: [north, swift])
    (scanned, planned, missed) = simulate(
      only: [],
      () => tasks.all(
        () => take_over(hal, id, harbor),
        () => put_plan(admin(), id, [north, swift, harbor]),
        () => admin().get("/shipments?missed_by={swift}"),
      ),
    )

    if is_off_plan(scanned) {
      expect missed_in(planned) == [swift]
    } else {
      expect missed_in(scanned) == [swift] and missed_in(planned) == []
    }

    expect missed.int_at("items.size") == 0
      or missed.json_at("items.0.plan") == "[{north},{swift},{harbor}]"
    expect listed("missed_by={swift}&off_plan=false") == [id]
  })
}

// ## Every route

fn set_up_agency(name: Str) -> Customer {
  (depot, carrier) = (add_leg("{name} depot"), add_leg("{name} carrier"))
  packer = add_account("{name} packer", "packer")
  handler = add_account("{name} handler", "handler", depot)
  staff = add_account("{name} staff", "event_staff")
  for reference in ["{name} 1", "{name} 2"] {
    id = pack(packer, reference, 5, plan: [depot, carrier, depot]).int_at("id")
    _ = take_over(admin(), id, carrier)
    stop_id = take_over(handler, id, depot).int_at("stops.1.id")
    _ = put_count(handler, "/shipments/{id}/stops/{stop_id}/count", 4)
    _ = take_over(handler, id, depot)
    _ = arrive(staff, id, 3)
  }

  _ = pack(packer, "{name} 3", 5)
  _ = put_plan(admin(), pack(packer, "{name} 4", 5).int_at("id"), [carrier, depot])
  Customer { people: [admin(), packer, handler, staff] }
}

test "no sequence of requests breaks a rule or gets a 500" (seed: request_search.Seed) {
  set_time_limit(5m)
  request_search.run(with_server, seed, set_up_agency)
}

test "on every route, a request only goes through if its token lasts until then" {
  ending = each("DELETE", "POST")
  with_server(() => {
    add_legs_up_to(north)
    _ = take_over(admin(), pack(admin(), "A-1").int_at("id"), north)
    for i, (role, method, path, body) in [
      ("packer", "GET", "/legs", "\{}"),
      ("packer", "GET", "/shipments", "\{}"),
      ("packer", "GET", "/shipments/1", "\{}"),
      ("packer", "POST", "/shipments", `{"reference":"A-2","sent":5}`),
      ("handler", "POST", "/shipments/1/stops", `{"leg_id":1}`),
      ("handler", "PUT", "/shipments/1/stops/1/count", `{"units":95}`),
      ("event_staff", "PUT", "/shipments/1/arrival", `{"units":90}`),
      ("manager", "GET", "/report", "\{}"),
      ("manager", "GET", "/accounts", "\{}"),
      ("manager", "POST", "/legs", `{"name":"South","kind":"depot"}`),
      ("manager", "POST", "/accounts", `{"name":"me","role":"manager"}`),
      ("manager", "POST", "/accounts/2/token", "\{}"),
      ("manager", "DELETE", "/accounts/2/token", "\{}"),
      ("manager", "PUT", "/shipments/1/sent", `{"units":99}`),
      ("manager", "PUT", "/shipments/1/plan", `{"plan":[1]}`),
      ("manager", "DELETE", "/shipments/1/plan", "\{}"),
      ("manager", "DELETE", "/shipments/1/arrival", "\{}"),
      ("manager", "DELETE", "/shipments/1/stops/1/count", "\{}"),
      ("manager", "DELETE", "/shipments/1/stops/1", "\{}"),
    ] {
      leg_id: Int? = if role == "handler" { north } else { none }
      leaver = add_account("leaver {i}", role, leg_id)
      id = test_db.rows("select max(id) from account")[0][0] else panic("there's an account")
      refused = kept_open(leaver, method, path, body, () => {
        expect admin().call(ending, "/accounts/{id}/token", "").status() is 201 | 204
      })

      expect refused.status() == 401
      stayer = add_account("stayer {i}", role, leg_id)
      expect kept_open(stayer, method, path, body, () => {}).status() is 200 | 201 | 204
    }
  })
}

// This covers routes that are added later too, which have to refuse a role unless they're listed.
fn set_up_roles(name: Str) -> Customer {
  var agency = set_up_agency(name)
  [_, packer, handler, staff] = copy agency.people else panic("there are four roles")
  writes = "POST PUT PATCH DELETE /* except"
  agency.refused = [
    (packer, "{writes} /shipments"),
    (handler, "{writes} /shipments/:id/stops /shipments/:id/stops/:stop_id/count"),
    (staff, "{writes} /shipments/:id/arrival"),
  ]

  for client in [packer, handler, staff] {
    agency.refused.push((client, "GET /* except /legs /shipments/* /healthz"))
  }

  agency.never_changes = [
    ([packer, handler, staff], "select id, name, role, leg_id, token_hash::text from account"),
    ([packer, handler, staff], "select * from leg"),
    ([handler, staff], "select id, reference, sent, packed_by, packed_at from shipment"),
    (
      [packer, handler],
      "select id, arrived, received_by, arrived_at from shipment where arrived is not null",
    ),
    ([packer, staff], "select * from stop"),

    // Nor may they change their own records. The set-up's first two shipments have arrived.
    ([packer, staff], "select * from shipment where id <= 2"),
    ([packer, handler, staff], "select id, plan::text from shipment where id <= 4"),
    ([handler], "select * from stop where id <= 6 and counted is not null"),
    (
      [handler],
      "select * from stop where shipment_id in (select id from shipment where arrived is not null)",
    ),
    (
      [handler],
      "select * from stop where leg_id not in (select leg_id from account where role = 'handler')",
    ),
  ]

  agency
}

test "on every route, each role keeps to its job" {
  set_time_limit(5m)
  access_test.run(with_server, set_up_roles, [:shared("/*")], read_rows: test_db.rows)
}
