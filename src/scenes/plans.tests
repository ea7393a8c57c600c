// What a plan may be, and who may change it.
import keys { KeyChecks }
import tasks
import server/scenarios
import ../examples { harbor, north, swift }
import ../main { test_keys, with_server }
import ./calls {
  add_account, add_crew, admin, arrive, north_and_swift_in_turn, pack, put_plan, send, take_over,
}
import ./replies { is_conflict, is_off_plan, missed_in, shipments_with }

with scenarios
with Keys, KeyChecks = test_keys()

test "a plan has 1 to 50 legs that exist, and none twice in a row" {
  with_server(() => {
    (nan, _, _, _) = add_crew()
    pat = add_account("pat", "packer")
    id = pack(pat, "A-1").int_at("id")
    malformed: List<List<Int>> = [
      [],
      north_and_swift_in_turn(51),
      [north, north],
      [swift, north, north],
    ]
    for plan in malformed {
      expect pack(pat, "A-2", plan: plan).status() == 400
      expect put_plan(admin(), id, plan).status() == 400
    }

    for refused in [pack(pat, "A-2", plan: [north, 999]), put_plan(admin(), id, [north, 999])] {
      expect refused.status() == 400 and refused.text_at("code") == "unknown_leg"
    }

    for body in ["\{}", `{"plan":null}`, `{"plan":[1,null]}`, `{"plan":["North"]}`] {
      expect admin().put("/shipments/{id}/plan", body).status() == 400
    }

    expect shipments_with("") == [id]
    unplanned = pat.get("/shipments/{id}")
    expect unplanned.json_at("plan") == "null" and missed_in(unplanned) == []

    longest = put_plan(admin(), id, north_and_swift_in_turn(50))
    expect longest.status() == 200 and longest.int_at("plan.size") == 50
    expect take_over(nan, id, north).status() == 201

    expect put_plan(admin(), 99, [north]).status() == 404
      and put_plan(admin(), 99, [999]).status() == 404
    expect admin().delete("/shipments/99/plan").status() == 404
  })
}

test "once a carton is packed, only a manager changes its plan" {
  with_server(() => {
    (nan, _, _, eve) = add_crew()
    pat = add_account("pat", "packer")
    expect pack(pat, "A-1", plan: [swift, harbor, swift]).json_at("plan")
      == "[{swift},{harbor},{swift}]"
    expect pat.post("/shipments", `{"reference":"A-2","sent":5,"plan":null}`).status() == 201
    for client in [pat, nan, eve] {
      for id in 1..=2 {
        expect put_plan(client, id, [north]).status() == 403
        expect client.delete("/shipments/{id}/plan").status() == 403
      }
    }

    expect is_conflict(pack(pat, "A-1", plan: [north]), "reference_taken")
    expect arrive(eve, 1, 90).json_at("plan") == "[{swift},{harbor},{swift}]"
    list = nan.get("/shipments")
    expect list.json_at("items.0.plan") == "[{swift},{harbor},{swift}]"
      and list.json_at("items.1.plan") == "null"

    expect put_plan(admin(), 1, [harbor, north]).json_at("plan") == "[{harbor},{north}]"
    for _ in 0..2 {
      expect admin().delete("/shipments/1/plan").json_at("plan") == "null"
    }
  })
}

test "a scan that races a new plan is judged by it, and neither is refused" {
  with_server(() => {
    (_, _, hal, _) = add_crew()
    id = send("A-1", [north], plan: [north, swift])
    (scanned, planned, missed) = simulate(
      only: [],
      () => tasks.all(
        () => take_over(hal, id, harbor),
        () => put_plan(admin(), id, [north, swift, harbor]),
        () => admin().get("/shipments?missed_by={swift}"),
      ),
    )

    if is_off_plan(scanned) {
      expect missed_in(planned) == [swift]
    } else {
      expect missed_in(scanned) == [swift] and missed_in(planned) == []
    }

    expect missed.int_at("items.size") == 0
      or missed.json_at("items.0.plan") == "[{north},{swift},{harbor}]"
    expect shipments_with("missed_by={swift}&off_plan=false") == [id]
  })
}
