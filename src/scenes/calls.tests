// The calls that the scenes make.
import json
import tasks
import server/scenarios { Reply, TestClient, as_user, wait }
import server/test_db
import ../examples { harbor, north, rapid, swift }
import ../ledger { Action }
import ../main { admin_token }

pub fn with_token(name: Str, token: Str) -> TestClient {
  as_user(name).with_header("authorization", "Bearer {token}")
}

pub fn admin() -> TestClient { with_token("admin", admin_token) }

pub fn post_leg(client: TestClient, name: Str, kind: Str = "depot") -> Reply {
  client.post("/legs", json.object().text("name", name).text("kind", kind).finish())
}

pub fn add_leg(name: Str, kind: Str = "depot") -> Int { post_leg(admin(), name, kind).int_at("id") }

// Adds North, Swift, Harbor and Rapid in turn, as far as this one, so that each has its id.
pub fn add_legs_up_to(last: Int) {
  for (id, name, kind) in [
    (north, "North", "depot"),
    (swift, "Swift", "carrier"),
    (harbor, "Harbor", "depot"),
    (rapid, "Rapid", "carrier"),
  ] {
    if id <= last { expect add_leg(name, kind) == id }
  }
}

pub fn add_account(name: Str, role: Str, leg_id: Int? = none) -> TestClient {
  body = json.object().text("name", name).text("role", role).put("leg_id", leg_id).finish()
  id = admin().post("/accounts", body).int_at("id")
  with_token(name, admin().post("/accounts/{id}/token", "").text_at("token"))
}

// Adds North, Swift and Harbor, and returns their handlers and a member of event staff.
pub fn add_crew() -> (TestClient, TestClient, TestClient, TestClient) {
  add_legs_up_to(harbor)
  (
    add_account("nan", "handler", north),
    add_account("sam", "handler", swift),
    add_account("hal", "handler", harbor),
    add_account("eve", "event_staff"),
  )
}

pub fn pack(client: TestClient, reference: Str, sent: Int = 100, plan: [Int]? = none) -> Reply {
  var body = json.object().text("reference", reference).int("sent", sent)
  if plan is some(legs) { body = body.put("plan", copy legs) }
  client.post("/shipments", body.finish())
}

pub fn put_plan(client: TestClient, id: Int, plan: [Int]) -> Reply {
  client.put("/shipments/{id}/plan", json.object().put("plan", copy plan).finish())
}

pub fn take_over(
  client: TestClient,
  id: Int,
  leg_id: Int,
  counted: Int? = none,
  taken_at: Str? = none,
) -> Reply {
  body = json.object().int("leg_id", leg_id).put("counted", counted).put("taken_at", taken_at)
  client.post("/shipments/{id}/stops", body.finish())
}

pub fn put_count(client: TestClient, path: Str, units: Int) -> Reply {
  client.put(path, json.object().int("units", units).finish())
}

pub fn arrive(client: TestClient, id: Int, units: Int) -> Reply {
  put_count(client, "/shipments/{id}/arrival", units)
}

// Packs a carton of 100, has these legs scan it, and returns its id. It's still traveling.
pub fn send(reference: Str, scans: [Int], plan: [Int]? = none) -> Int {
  id = pack(admin(), reference, plan: plan).int_at("id")
  for leg in scans { expect take_over(admin(), id, leg).status() == 201 }
  id
}

// Sends cartons of 100 along these legs, and counts what arrives in each.
pub fn deliver(legs: [Int], arrived: Int, cartons: Int = 10, batch: Str = "A") {
  for i in 0..cartons {
    expect arrive(admin(), send("{batch}-{i} {legs}", legs), arrived).status() == 200
  }
}

pub fn north_and_swift_in_turn(size: Size) -> List<Int> {
  List.filled_by(size, i => [north, swift][i % 2])
}

// Runs `meanwhile` after the request's headers have arrived, and before its body has. The server
// library only looks at the token again if that takes more than a few seconds.
pub fn kept_open(client: TestClient, method: Str, path: Str, body: Str, meanwhile: fn()) -> Reply {
  (reply, _) = tasks.all(
    () => client.with_slow_body(2s).call(method, path, body),
    () => {
      wait(1s)
      meanwhile()
    },
  )

  reply
}

pub fn send_action(client: TestClient, id: Int, action: Action) -> Reply {
  match action {
    :take_over(leg, counted, is_late) =>
      take_over(client, id, leg, counted, if is_late { "2027-03-01T08:00:00Z" } else { none })
    :count(stop, units) => put_count(client, "{stop_path(id, stop)}/count", units)
    :arrive(units) => arrive(client, id, units)
    :correct_sent(units) => put_count(client, "/shipments/{id}/sent", units)
    :correct_plan(legs) => put_plan(client, id, legs)
    :remove_plan => client.delete("/shipments/{id}/plan")
    :remove_arrival => client.delete("/shipments/{id}/arrival")
    :remove_stop(stop) => client.delete(stop_path(id, stop))
    :remove_count(stop) => client.delete("{stop_path(id, stop)}/count")
  }
}

// Past the end of the route, it names another shipment's stop, if there is one.
fn stop_path(id: Int, position: Int) -> Text {
  stops = test_db.rows("select id, shipment_id from stop order by taken_at, id")
  stop = stops.filter(row => row[1] == "{id}").get(position)
    else stops.first_where(row => row[1] != "{id}")
  "/shipments/{id}/stops/{stop.map(row => row[0] else "") else "999"}"
}
