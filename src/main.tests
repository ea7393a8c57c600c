// These tests run the real server beside an empty database, on a simulated network and clock.
import json
import keys { FakeKeys }
import sql
import server/db { Schema }
import server/scenarios { Reply, TestClient, anonymous, as_user }
import server/test_db

with scenarios

const admin_token: Str = "the admin's token for tests"

// The test database accepts any client, so its password is empty.
with Keys, KeyChecks =
  FakeKeys.with_keys([("DATABASE_URL", "".bytes), ("ADMIN_TOKEN", admin_token.bytes)])

fn with_server(scene: fn()) { test_db.run(main, database.Migrations.steps, scene) }

fn with_token(name: Str, token: Str) -> TestClient {
  as_user(name).with_header("authorization", "Bearer {token}")
}

fn admin() -> TestClient { with_token("admin", admin_token) }

// ## Legs

fn post_leg(client: TestClient, name: Str) -> Reply {
  client.post("/legs", json.object().text("name", name).text("kind", "depot").finish())
}

test "a leg needs a name of its own, and a kind" {
  with_server(() => {
    expect post_leg(anonymous(), "North").status() == 401
    expect post_leg(admin(), "North").body == `{"id":1,"name":"North","kind":"depot"}`
    expect post_leg(admin(), " NORTH ").text_at("code") == "name_taken"
    expect post_leg(admin(), " ").status() == 400
    expect admin().post("/legs", `{"name":"Ferry","kind":"boat"}`).status() == 400
  })
}

test "there's room for 200 legs" {
  inserts: Sql = """
    insert into leg (name, name_key, kind) select n, n, 'depot' from generate_series(1, 199) n
    """
  test_db.run(main, database.Migrations.steps, inserts: [inserts], () => {
    expect post_leg(admin(), "North").status() == 201
    expect post_leg(admin(), "South").text_at("code") == "too_many_legs"
  })
}
