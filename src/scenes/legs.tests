// Adding legs.
import keys { KeyChecks }
import sql
import server/scenarios { anonymous }
import ../main { test_keys, with_server, with_stored_rows }
import ./calls { admin, post_leg }

with scenarios
with Keys, KeyChecks = test_keys()

test "a leg needs a name of its own, and a kind" {
  with_server(() => {
    expect post_leg(anonymous(), "North").status() == 401
    expect post_leg(admin(), "North").body == `{"id":1,"name":"North","kind":"depot"}`
    expect post_leg(admin(), " NORTH ").text_at("code") == "name_taken"
    expect post_leg(admin(), " ").status() == 400
    expect admin().post("/legs", `{"name":"Ferry","kind":"boat"}`).status() == 400
  })
}

test "there's room for 200 legs" {
  inserts: Sql = """
    insert into leg (name, name_key, kind) select n, n, 'depot' from generate_series(1, 199) n
    """
  with_stored_rows([inserts], () => {
    expect post_leg(admin(), "North").status() == 201
    expect post_leg(admin(), "South").text_at("code") == "too_many_legs"
  })
}
