// Starts the real server for a test, beside its own database, on a simulated network and clock. The
// tests here cover every route, and scenes/ has a file for each subject.
import keys { FakeKeys }
import sql
import server/access_test { Customer }
import server/db { Schema }
import server/request_search
import server/scenarios
import server/test_db
import ./examples { north }
import ./scenes/calls {
  add_account, add_leg, add_legs_up_to, admin, arrive, kept_open, pack, put_count, put_plan,
  take_over,
}

with scenarios
with Keys, KeyChecks = test_keys()

pub const admin_token: Str = "the admin's token for tests"

// The test database accepts any client, so its password is empty.
pub fn test_keys() -> FakeKeys {
  FakeKeys.with_keys([("DATABASE_URL", "".bytes), ("ADMIN_TOKEN", admin_token.bytes)])
}

pub fn with_server(scene: fn()) { test_db.run(main, database.Migrations.steps, scene) }

// The rows are inserted before the server starts, after all the migrations or just the first few.
pub fn with_stored_rows(inserts: [Sql], migrations: Size? = none, scene: fn()) {
  steps = database.Migrations.steps
  test_db.run(main, steps[..migrations else steps.size], inserts: inserts, scene)
}

// ## Every route

fn set_up_agency(name: Str) -> Customer {
  (depot, carrier) = (add_leg("{name} depot"), add_leg("{name} carrier"))
  packer = add_account("{name} packer", "packer")
  handler = add_account("{name} handler", "handler", depot)
  staff = add_account("{name} staff", "event_staff")
  for reference in ["{name} 1", "{name} 2"] {
    id = pack(packer, reference, 5, plan: [depot, carrier, depot]).int_at("id")
    _ = take_over(admin(), id, carrier)
    stop_id = take_over(handler, id, depot).int_at("stops.1.id")
    _ = put_count(handler, "/shipments/{id}/stops/{stop_id}/count", 4)
    _ = take_over(handler, id, depot)
    _ = arrive(staff, id, 3)
  }

  _ = pack(packer, "{name} 3", 5)
  _ = put_plan(admin(), pack(packer, "{name} 4", 5).int_at("id"), [carrier, depot])
  Customer { people: [admin(), packer, handler, staff] }
}

test "no sequence of requests breaks a rule or gets a 500" (seed: request_search.Seed) {
  set_time_limit(5m)
  request_search.run(with_server, seed, set_up_agency)
}

test "on every route, a request only goes through if its token lasts until then" {
  ending = each("DELETE", "POST")
  with_server(() => {
    add_legs_up_to(north)
    _ = take_over(admin(), pack(admin(), "A-1").int_at("id"), north)
    for i, (role, method, path, body) in [
      ("packer", "GET", "/legs", "\{}"),
      ("packer", "GET", "/shipments", "\{}"),
      ("packer", "GET", "/shipments/1", "\{}"),
      ("packer", "POST", "/shipments", `{"reference":"A-2","sent":5}`),
      ("handler", "POST", "/shipments/1/stops", `{"leg_id":1}`),
      ("handler", "PUT", "/shipments/1/stops/1/count", `{"units":95}`),
      ("event_staff", "PUT", "/shipments/1/arrival", `{"units":90}`),
      ("manager", "GET", "/report", "\{}"),
      ("manager", "GET", "/accounts", "\{}"),
      ("manager", "POST", "/legs", `{"name":"South","kind":"depot"}`),
      ("manager", "POST", "/accounts", `{"name":"me","role":"manager"}`),
      ("manager", "POST", "/accounts/2/token", "\{}"),
      ("manager", "DELETE", "/accounts/2/token", "\{}"),
      ("manager", "PUT", "/shipments/1/sent", `{"units":99}`),
      ("manager", "PUT", "/shipments/1/plan", `{"plan":[1]}`),
      ("manager", "DELETE", "/shipments/1/plan", "\{}"),
      ("manager", "DELETE", "/shipments/1/arrival", "\{}"),
      ("manager", "DELETE", "/shipments/1/stops/1/count", "\{}"),
      ("manager", "DELETE", "/shipments/1/stops/1", "\{}"),
    ] {
      leg_id: Int? = if role == "handler" { north } else { none }
      leaver = add_account("leaver {i}", role, leg_id)
      id = test_db.rows("select max(id) from account")[0][0] else panic("there's an account")
      refused = kept_open(leaver, method, path, body, () => {
        expect admin().call(ending, "/accounts/{id}/token", "").status() is 201 | 204
      })

      expect refused.status() == 401
      stayer = add_account("stayer {i}", role, leg_id)
      expect kept_open(stayer, method, path, body, () => {}).status() is 200 | 201 | 204
    }
  })
}

// This covers routes that are added later too, which have to refuse a role unless they're listed.
fn set_up_roles(name: Str) -> Customer {
  var agency = set_up_agency(name)
  [_, packer, handler, staff] = copy agency.people else panic("there are four roles")
  writes = "POST PUT PATCH DELETE /* except"
  agency.refused = [
    (packer, "{writes} /shipments"),
    (handler, "{writes} /shipments/:id/stops /shipments/:id/stops/:stop_id/count"),
    (staff, "{writes} /shipments/:id/arrival"),
  ]

  for client in [packer, handler, staff] {
    agency.refused.push((client, "GET /* except /legs /shipments/* /healthz"))
  }

  agency.never_changes = [
    ([packer, handler, staff], "select id, name, role, leg_id, token_hash::text from account"),
    ([packer, handler, staff], "select * from leg"),
    ([handler, staff], "select id, reference, sent, packed_by, packed_at from shipment"),
    (
      [packer, handler],
      "select id, arrived, received_by, arrived_at from shipment where arrived is not null",
    ),
    ([packer, staff], "select * from stop"),

    // Nor may they change their own records. The set-up's first two shipments have arrived.
    ([packer, staff], "select * from shipment where id <= 2"),
    ([packer, handler, staff], "select id, plan::text from shipment where id <= 4"),
    ([handler], "select * from stop where id <= 6 and counted is not null"),
    (
      [handler],
      "select * from stop where shipment_id in (select id from shipment where arrived is not null)",
    ),
    (
      [handler],
      "select * from stop where leg_id not in (select leg_id from account where role = 'handler')",
    ),
  ]

  agency
}

test "on every route, each role keeps to its job" {
  set_time_limit(5m)
  access_test.run(with_server, set_up_roles, [:shared("/*")], read_rows: test_db.rows)
}
