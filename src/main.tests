// These tests run the real server beside an empty database, on a simulated network and clock.
import json
import keys { FakeKeys }
import sql
import tasks
import server/db { Schema }
import server/scenarios { Reply, TestClient, anonymous, as_user, kill, start }
import server/test_db

with scenarios

const admin_token: Str = "the admin's token for tests"

// The test database accepts any client, so its password is empty.
with Keys, KeyChecks =
  FakeKeys.with_keys([("DATABASE_URL", "".bytes), ("ADMIN_TOKEN", admin_token.bytes)])

fn with_server(scene: fn()) { test_db.run(main, database.Migrations.steps, scene) }

fn with_token(name: Str, token: Str) -> TestClient {
  as_user(name).with_header("authorization", "Bearer {token}")
}

fn admin() -> TestClient { with_token("admin", admin_token) }

// ## Legs

fn post_leg(client: TestClient, name: Str) -> Reply {
  client.post("/legs", json.object().text("name", name).text("kind", "depot").finish())
}

test "a leg needs a name of its own, and a kind" {
  with_server(() => {
    expect post_leg(anonymous(), "North").status() == 401
    expect post_leg(admin(), "North").body == `{"id":1,"name":"North","kind":"depot"}`
    expect post_leg(admin(), " NORTH ").text_at("code") == "name_taken"
    expect post_leg(admin(), " ").status() == 400
    expect admin().post("/legs", `{"name":"Ferry","kind":"boat"}`).status() == 400
  })
}

test "there's room for 200 legs" {
  inserts: Sql = """
    insert into leg (name, name_key, kind) select n, n, 'depot' from generate_series(1, 199) n
    """
  test_db.run(main, database.Migrations.steps, inserts: [inserts], () => {
    expect post_leg(admin(), "North").status() == 201
    expect post_leg(admin(), "South").text_at("code") == "too_many_legs"
  })
}

fn add_leg(name: Str) -> Int { post_leg(admin(), name).int_at("id") }

// ## Accounts

fn add_account(name: Str, role: Str, leg_id: Int? = none) -> TestClient {
  body = json.object().text("name", name).text("role", role).put("leg_id", leg_id).finish()
  id = admin().post("/accounts", body).int_at("id")
  with_token(name, admin().post("/accounts/{id}/token", "").text_at("token"))
}

test "only a manager manages accounts and legs" {
  with_server(() => {
    staff = [
      add_account("pat", "packer"),
      add_account("hal", "handler", add_leg("North")),
      add_account("eve", "event_staff"),
    ]

    for client in staff {
      expect client.get("/legs").text_at("items.0.name") == "North"
      expect post_leg(client, "South").status() == 403
      expect client.get("/accounts").status() == 403
      expect client.post("/accounts", `{"name":"me","role":"manager"}`).status() == 403
      expect client.post("/accounts/2/token", "").status() == 403
      expect client.delete("/accounts/2/token").status() == 403
    }

    expect add_account("max", "manager").get("/accounts").int_at("items.size") == 5
  })
}

test "a token ends when it's replaced or revoked" {
  with_server(() => {
    first = add_account("pat", "packer")
    second = with_token("pat again", admin().post("/accounts/2/token", "").text_at("token"))
    expect first.get("/legs").status() == 401 and second.get("/legs").status() == 200

    expect admin().delete("/accounts/2/token").status() == 204
    expect second.get("/legs").status() == 401

    expect admin().delete("/accounts/1/token").text_at("code") == "admin_account"
    expect admin().post("/accounts/1/token", "").text_at("code") == "admin_account"
    expect admin().delete("/accounts/9/token").status() == 404
  })
}

test "a handler works for a leg, and nobody else does" {
  with_server(() => {
    _ = add_leg("North")
    for body in [
      `{"name":"a","role":"handler"}`,
      `{"name":"a","role":"handler","leg_id":2}`,
      `{"name":"a","role":"packer","leg_id":1}`,
    ] {
      expect admin().post("/accounts", body).status() == 400
    }
  })
}

// ## Shipments

fn pack(client: TestClient, reference: Str, sent: Int = 100) -> Reply {
  client.post("/shipments", json.object().text("reference", reference).int("sent", sent).finish())
}

fn put_count(client: TestClient, path: Str, units: Int) -> Reply {
  client.put(path, json.object().int("units", units).finish())
}

fn arrive(client: TestClient, id: Int, units: Int) -> Reply {
  put_count(client, "/shipments/{id}/arrival", units)
}

test "a shipment has no shortage until event staff count it" {
  with_server(() => {
    (pat, eve) = (add_account("pat", "packer"), add_account("eve", "event_staff"))
    expect pack(eve, "A-1").status() == 403
    packed = pack(pat, "A-1")
    expect packed.status() == 201 and packed.json_at("shortage") == "null"
    id = packed.int_at("id")

    expect arrive(pat, id, 90).status() == 403
    expect arrive(eve, id + 1, 90).status() == 404
    expect arrive(eve, id, 90).int_at("shortage") == 10

    kill()
    start([])
    shown = pat.get("/shipments/{id}")
    expect shown.int_at("shortage") == 10
    expect shown.int_at("packed_by") == 2 and shown.int_at("received_by") == 3
  })
}

test "quantities are whole, in range, and never more than was sent" {
  with_server(() => {
    for sent in [0, -1, 1_000_001] { expect pack(admin(), "A-1", sent).status() == 400 }
    expect admin().post("/shipments", `{"reference":"A-1","sent":1.5}`).status() == 400

    id = pack(admin(), "A-1").int_at("id")
    expect pack(admin(), "A-1").text_at("code") == "reference_taken"
    expect arrive(admin(), id, -1).status() == 400
    expect arrive(admin(), id, 101).text_at("code") == "count_rises"
    expect admin().get("/shipments/{id}").json_at("arrived") == "null"
  })
}

test "of two different counts of one arrival, only the first stands" {
  with_server(() => {
    staff = [add_account("eve", "event_staff"), add_account("ed", "event_staff")]
    id = pack(admin(), "A-1").int_at("id")
    statuses =
      simulate(only: [], () => tasks.map_index(2, i => arrive(staff[i], id, 90 + i).status()))
    winner = statuses.find(200) else panic("neither was saved")
    expect statuses[1 - winner] == 409

    expect arrive(staff[winner], id, 90 + winner).int_at("arrived") == 90 + winner
    expect arrive(admin(), id, 95).int_at("arrived") == 95
  })
}

test "a retry gets the first reply, even if that was lost" {
  with_server(() => {
    pat = add_account("pat", "packer").with_header("idempotency-key", "k")
    _ = simulate(only: [:lost_reply], () => pack(pat, "A-1"))
    expect pack(pat, "A-1").status() == 201
    expect pat.get("/shipments").int_at("items.size") == 1
  })
}

test "shipments are found by reference, and by whether they're traveling" {
  with_server(() => {
    _ = arrive(admin(), pack(admin(), "A-1").int_at("id"), 100)
    _ = pack(admin(), "A-2")
    for (query, reference) in [
      ("reference=A-2", "A-2"),
      ("traveling=true", "A-2"),
      ("traveling=false", "A-1"),
    ] {
      found = admin().get("/shipments?{query}")
      expect found.int_at("items.size") == 1 and found.text_at("items.0.reference") == reference
    }
  })
}
