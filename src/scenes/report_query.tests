// The names and values that the report's query takes.
import keys { KeyChecks }
import random
import server/scenarios { anonymous, day, move_clock }
import ../examples { north }
import ../main { test_keys, with_server }
import ./calls { add_account, add_leg, add_legs_up_to, admin, arrive, send }
import ./replies { both_at_2_percent }

with scenarios
with Keys, KeyChecks = test_keys()

test "the report can leave out old shipments" {
  with_server(() => {
    add_legs_up_to(north)
    _ = arrive(admin(), send("old", [north]), 50)
    move_clock(day)
    _ = arrive(admin(), send("new", [north]), 99)
    expect admin().get("/report?since=2027-03-01").int_at("units_lost") == 51
    expect admin().get("/report?since=2027-03-02").int_at("units_lost") == 1
    expect admin().get("/report?since=soon").status() == 400
  })
}

test "an allowance is from 0 to 1, with at most four places, and only a manager may ask" {
  with_server(() => {
    handler = add_account("hal", "handler", add_leg("North"))
    for name in ["depot_allowance", "carrier_allowance"] {
      for bad in ["-0.01", "1.0001", "2", "0.00001", "two", "0.02000", "", "2%25", "NaN", "1e-5"] {
        refused = admin().get("/report?{name}={bad}")
        expect refused.status() == 400 and refused.contains(name)
      }

      for good in ["0", "0.0001", "0.9999", "1", "1.0000", "2e-2"] {
        expect admin().get("/report?{name}={good}").json_at("over_allowance") == "[]"
      }

      for allowance in ["0.02", "two"] {
        expect handler.get("/report?{name}={allowance}").status() == 403
      }
    }

    expect admin().get("/report?since=").status() == 200
  })
}

test "a misspelt query is refused by name, once the caller is known to be a manager" {
  with_server(() => {
    for (query, unknown) in [
      ("carrier_alowance=0.02", "carrier_alowance"),
      ("snce=2027-01-01", "snce"),
      ("carrier_allowance=0.02&until=2027-01-31", "until"),
    ] {
      refused = admin().get("/report?{query}")
      expect refused.status() == 400 and refused.body.contains(unknown)
    }

    for query in ["", "?", "?since=", "?since=2027-01-01&{both_at_2_percent}&"] {
      expect admin().get("/report{query}").status() == 200
    }

    handler = add_account("hal", "handler", add_leg("North"))
    expect handler.get("/report?carrier_alowance=0.02").status() == 403
    expect anonymous().get("/report?carrier_alowance=0.02").status() == 401
    for path in ["/legs", "/shipments", "/accounts"] {
      expect admin().get("{path}?until=2027-01-31").status() == 200
    }
  })
}

test "a name in the report's query is sent once and in lower case, but may be percent-encoded" {
  with_server(() => {
    expect admin().get("/report?carrier_allowance=0.02&carrier_allowance=0.02").status() == 400
    expect admin().get("/report?%73ince=2027-01-01").status() == 200

    refused = admin().get("/report?Since=2027-01-01")
    expect refused.status() == 400 and refused.text_at("field") == "Since"
    expect refused.contains("is unknown. Use since, depot_allowance or carrier_allowance.")
  })
}

// Each name has a letter dropped, added or changed, and may come anywhere among the right ones.
test "the report only answers a query if it has used every name in it" (seed: u32) {
  with_server(() => {
    var rng = random.new(seed)
    known = [("since", "2027-01-01"), ("depot_allowance", "0.02"), ("carrier_allowance", "0.02")]
    for _ in 0..20 {
      (right, value) = known[rng.below(known.size)]
      at = rng.below(right.size)
      slip = ["", "s", "E", "_", "-"][rng.below(5)]
      name = "{right[..at]}{slip}{right[at + rng.below(2)..]}"
      var pairs =
        rng.sample(known, rng.below(4)).filter(pair => pair.0 != name).map(((a, b)) => "{a}={b}")
      is_known = known.any(pair => pair.0 == name)
      ending = if is_known { "={value}" } else { ["={value}"[..], "=", ""][rng.below(3)] }
      pairs.insert(rng.below(pairs.size + 1), name + ending)

      reply = admin().get("/report?{pairs.join("&")}")
      expect reply.status() == if is_known { 200 } else { 400 }
      if not is_known { expect reply.text_at("field") == name }
    }
  })
}
