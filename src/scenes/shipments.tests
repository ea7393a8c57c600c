// Packing shipments, counting their arrivals, and finding them.
import keys { KeyChecks }
import tasks
import server/scenarios { kill, start }
import ../main { test_keys, with_server }
import ./calls { add_account, admin, arrive, pack }
import ./replies { shipments_with }

with scenarios
with Keys, KeyChecks = test_keys()

test "a shipment has no shortage until event staff count it" {
  with_server(() => {
    (pat, eve) = (add_account("pat", "packer"), add_account("eve", "event_staff"))
    expect pack(eve, "A-1").status() == 403
    packed = pack(pat, "A-1")
    expect packed.status() == 201 and packed.json_at("shortage") == "null"
    id = packed.int_at("id")

    expect arrive(pat, id, 90).status() == 403
    expect arrive(eve, id + 1, 90).status() == 404
    expect arrive(eve, id, 90).int_at("shortage") == 10

    kill()
    start([])
    shown = pat.get("/shipments/{id}")
    expect shown.int_at("shortage") == 10
    expect shown.int_at("packed_by") == 2 and shown.int_at("received_by") == 3
  })
}

test "quantities are whole, in range, and never more than was sent" {
  with_server(() => {
    for sent in [0, -1, 1_000_001] { expect pack(admin(), "A-1", sent).status() == 400 }
    expect admin().post("/shipments", `{"reference":"A-1","sent":1.5}`).status() == 400

    id = pack(admin(), "A-1").int_at("id")
    expect pack(admin(), "A-1").text_at("code") == "reference_taken"
    expect arrive(admin(), id, -1).status() == 400
    expect arrive(admin(), id, 101).text_at("code") == "count_rises"
    expect admin().get("/shipments/{id}").json_at("arrived") == "null"
  })
}

test "references that differ in case are different shipments" {
  with_server(() => {
    expect pack(admin(), "A-1").status() == 201
    second = pack(admin(), "a-1")
    expect second.status() == 201 and pack(admin(), "A-1").status() == 409
    expect shipments_with("reference=a-1") == [second.int_at("id")]
  })
}

test "of two different counts of one arrival, only the first stands" {
  with_server(() => {
    staff = [add_account("eve", "event_staff"), add_account("ed", "event_staff")]
    id = pack(admin(), "A-1").int_at("id")
    statuses =
      simulate(only: [], () => tasks.map_index(2, i => arrive(staff[i], id, 90 + i).status()))
    winner = statuses.find(200) else panic("neither was saved")
    expect statuses[1 - winner] == 409

    expect arrive(staff[winner], id, 90 + winner).int_at("arrived") == 90 + winner
    expect arrive(admin(), id, 95).int_at("arrived") == 95
  })
}

test "a retry gets the first reply, even if that was lost" {
  with_server(() => {
    pat = add_account("pat", "packer").with_header("idempotency-key", "k")
    _ = simulate(only: [:lost_reply], () => pack(pat, "A-1"))
    expect pack(pat, "A-1").status() == 201
    expect pat.get("/shipments").int_at("items.size") == 1
  })
}

test "shipments are found by reference, and by whether they're traveling" {
  with_server(() => {
    _ = arrive(admin(), pack(admin(), "A-1").int_at("id"), 100)
    _ = pack(admin(), "A-2")
    for (query, reference) in [
      ("reference=A-2", "A-2"),
      ("traveling=true", "A-2"),
      ("traveling=false", "A-1"),
    ] {
      found = admin().get("/shipments?{query}")
      expect found.int_at("items.size") == 1 and found.text_at("items.0.reference") == reference
    }
  })
}
