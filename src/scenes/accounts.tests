// Accounts and their tokens.
import keys { KeyChecks }
import server/scenarios
import server/test_db
import ../examples { north }
import ../main { test_keys, with_server }
import ./calls {
  add_account, add_leg, add_legs_up_to, admin, arrive, kept_open, pack, post_leg, with_token,
}

with scenarios
with Keys, KeyChecks = test_keys()

test "only a manager manages accounts and legs" {
  with_server(() => {
    staff = [
      add_account("pat", "packer"),
      add_account("hal", "handler", add_leg("North")),
      add_account("eve", "event_staff"),
    ]

    for client in staff {
      expect client.get("/legs").text_at("items.0.name") == "North"
      expect post_leg(client, "South").status() == 403
      expect client.get("/accounts").status() == 403
      expect client.post("/accounts", `{"name":"me","role":"manager"}`).status() == 403
      expect client.post("/accounts/2/token", "").status() == 403
      expect client.delete("/accounts/2/token").status() == 403
    }

    expect add_account("max", "manager").get("/accounts").int_at("items.size") == 5
  })
}

test "a token ends when it's replaced or revoked" {
  with_server(() => {
    first = add_account("pat", "packer")
    second = with_token("pat again", admin().post("/accounts/2/token", "").text_at("token"))
    expect first.get("/legs").status() == 401 and second.get("/legs").status() == 200

    expect admin().delete("/accounts/2/token").status() == 204
    expect second.get("/legs").status() == 401

    expect admin().delete("/accounts/1/token").text_at("code") == "admin_account"
    expect admin().post("/accounts/1/token", "").text_at("code") == "admin_account"
    expect admin().delete("/accounts/9/token").status() == 404
  })
}

test "packers and event staff do their jobs with a new token, and not with the old" {
  with_server(() => {
    (old_pat, old_eve) = (add_account("pat", "packer"), add_account("eve", "event_staff"))
    pat = with_token("pat again", admin().post("/accounts/2/token", "").text_at("token"))
    eve = with_token("eve again", admin().post("/accounts/3/token", "").text_at("token"))
    expect pack(old_pat, "A-1").status() == 401 and pack(pat, "A-1").status() == 201
    expect arrive(old_eve, 1, 90).status() == 401 and arrive(eve, 1, 90).status() == 200
  })
}

test "a revoked manager can't get a new token by a request that they kept open" {
  with_server(() => {
    reply = kept_open(add_account("max", "manager"), "POST", "/accounts/2/token", "\{}", () => {
      expect admin().delete("/accounts/2/token").status() == 204
    })

    expect reply.status() == 401
    expect test_db.rows("select id from account where token_hash is not null").is_empty()
  })
}

test "a handler works for a leg, and nobody else does" {
  with_server(() => {
    add_legs_up_to(north)
    for body in [
      `{"name":"a","role":"handler"}`,
      `{"name":"a","role":"handler","leg_id":2}`,
      `{"name":"a","role":"packer","leg_id":1}`,
    ] {
      expect admin().post("/accounts", body).status() == 400
    }
  })
}
