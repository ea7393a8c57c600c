// Drawn calls, which go both to the server and to the plain model in ledger.tests.
import keys { KeyChecks }
import random
import server/scenarios { Reply }
import server/test_db
import ../examples { harbor, north, swift }
import ../findings { Findings, Rate }
import ../journey { Journey }
import ../ledger { Action, Carton }
import ../main { test_keys, with_server }
import ./calls { add_account, add_crew, add_legs_up_to, admin, arrive, pack, send_action }
import ./replies {
  disputed_in, ids_at, is_off_plan, missed_in, parts_in, scans_missed_in, shipments_with,
}

with scenarios
with Keys, KeyChecks = test_keys()

fn stored_lines() -> List<Text> {
  rows = test_db.rows("""
    select line from (
      select id, null as taken_at, 0 as stop_id, id || ': ' || sent || ' sent by ' || packed_by
        || ' via ' || coalesce(array_to_string(plan, ' '), 'anywhere')
        || ', ' || coalesce(arrived || ' counted by ' || received_by, 'uncounted') as line
      from shipment
      union all
      select shipment_id, taken_at, id, shipment_id || ': leg ' || leg_id || ' by ' || recorded_by
        || ', ' || coalesce(counted || ' counted by ' || counted_by, 'uncounted')
      from stop
    ) lines order by id, taken_at nulls first, stop_id
    """)
  rows.map(row => row[0] else panic("no line is null"))
}

// The trip as if its disputed counts had never been made, and its missed places had been scanned.
fn Carton.journey(self) -> Journey {
  Journey {
    sent: @sent,
    stops: @route().map(custody => journey.Stop {
      leg: custody.leg,
      counted: custody.counted.map(units => journey.Units(units)),
    }),
    arrived: @arrival.map(count => journey.Units(count.units)),
  }
}

fn check_details(reply: Reply, carton: Carton) {
  expect disputed_in(reply) == carton.visits.map(visit => carton.disputes(visit))
  expect parts_in(reply) == carton.parts()
  expect is_off_plan(reply) == carton.is_off_plan()
  expect (missed_in(reply) else []) == carton.missed()
}

fn check_filters(cartons: [Carton]) {
  ids = List.filled_by(cartons.size, i => i + 1)
  for wanted in [true, false] {
    expect shipments_with("disputed={wanted}")
      == ids.filter(id => cartons[id - 1].is_disputed() == wanted)
    expect shipments_with("off_plan={wanted}")
      == ids.filter(id => cartons[id - 1].is_off_plan() == wanted)
  }

  for leg in [north, swift, harbor] {
    expect shipments_with("missed_by={leg}") == ids.filter(id => cartons[id - 1].missed().has(leg))
  }
}

// It's left out, 0, or on either side of where a leg stops being over.
fn random_allowance(edit rng: random.Rng, found: Findings) -> Rate? {
  var choices: List<Rate?> = [none, 0]
  for suspect in found.ranking {
    if suspect.low > 0 { choices.extend([suspect.low, suspect.low - 0.0001]) }
  }

  choices[rng.below(choices.size)]
}

// Swift is the only carrier.
fn expected_over(found: Findings, depot: Rate?, carrier: Rate?) -> List<Int> {
  var over = List<Int>()
  for suspect in found.ranking {
    [leg] = suspect.legs else continue
    allowance = (if leg == swift { carrier } else { depot }) else continue
    if suspect.low > allowance { over.push(leg) }
  }

  over
}

// The report's claims start from the journeys, so this checks that it reads the right ones.
fn check_report(cartons: [Carton], edit rng: random.Rng) {
  found = Findings.of(cartons.map(carton => carton.journey()))
  (depot, carrier) = (random_allowance(edit rng, found), random_allowance(edit rng, found))
  var query = List<Text>()
  if depot is some(share) { query.push("depot_allowance={share}") }
  if carrier is some(share) { query.push("carrier_allowance={share}") }
  report = admin().get("/report?{query.join("&")}")
  expect ids_at(report, "over_allowance") == expected_over(found, depot, carrier)

  expect report.int_at("shipments_traveling") == cartons.count(carton => carton.arrival is none)
  expect report.int_at("units_lost")
    == cartons.sum(carton => carton.sent - (carton.arrival?.units else carton.sent))

  check_filters(cartons)
  arrived = cartons.filter(carton => carton.arrival is not none)
  expect report.int_at("shipments_disputed") == cartons.count(carton => carton.is_disputed())
  expect report.int_at("shipments_off_plan") == arrived.count(carton => carton.is_off_plan())
  missed = arrived.flat_map(carton => carton.missed())
  expect scans_missed_in(report)
    == found.ranking.map(suspect => missed.count(leg => suspect.legs.has(leg)))

  expect report.int_at("ranking.size") == found.ranking.size
  for i, suspect in found.ranking {
    entry = "ranking.{i}"
    expect ids_at(report, "{entry}.legs") == suspect.legs
    expect ["loss_rate", "low", "high"].map(field => report.json_at("{entry}.{field}"))
      == ["{suspect.rate}", "{suspect.low}", "{suspect.high}"]
  }

  place = found.next_count else {
    expect report.json_at("next_count") == "null"
    return
  }

  expect report.int_at("next_count.from.id") == place.before.last()
    and report.int_at("next_count.to.id") == place.after.first()
  expect ids_at(report, "next_count.legs_before") == place.before
  expect ids_at(report, "next_count.legs_after") == place.after
  expect report.json_at("next_count.low") == "{findings.rounded(place.loss_before.low)}"
  expect report.json_at("next_count.high") == "{findings.rounded(place.loss_before.high)}"
}

test "whoever sends what, the replies, the records and the report match a plain model" (seed: u32) {
  set_time_limit(2m)
  with_server(() => {
    add_legs_up_to(harbor)
    people = [
      admin(),
      add_account("pat", "packer"),
      add_account("nan", "handler", north),
      add_account("sam", "handler", swift),
      add_account("eve", "event_staff"),
    ]

    var rng = random.new(seed), cartons = List.filled(2, Carton { sent: 6 })
    for id in 1..=2 { expect pack(people[1], "A-{id}", 6).int_at("id") == id }
    for step in 1..=80 {
      (id, (person, action)) = (rng.between(1, 2), ledger.random_call(edit rng))
      reply = send_action(people[Int(person)], id, action)
      expect reply.status() == cartons[id - 1].answer(person, action)
      if reply.status() < 300 { check_details(reply, cartons[id - 1]) }
      expect stored_lines() == cartons[0].lines(1) + cartons[1].lines(2)
      if step % 10 == 0 { check_report(cartons, edit rng) }
    }
  })
}

// Random calls seldom get as far as a disputed count, so these cartons all finish their trips.
test "whatever was counted on the way, any arrival up to what was sent is taken" (seed: u32) {
  set_time_limit(2m)
  with_server(() => {
    (_, _, _, eve) = add_crew()
    var rng = random.new(seed), cartons = List.filled(4, Carton { sent: 6 })
    for i, edit carton in cartons {
      id = pack(admin(), "A-{i}", 6).int_at("id")
      for _ in 0..4 {
        counted: Int? = if rng.chance(0.7) { rng.between(0, 6) } else { none }
        action = Action.take_over(rng.between(north, harbor), counted, rng.chance(0.3))
        expect send_action(admin(), id, action).status() == carton.answer(:manager, action)
      }

      units = rng.between(0, 6)
      arrived = arrive(eve, id, units)
      expect arrived.status() == 200 and carton.answer(:event_staff, :arrive(units)) == 200
      check_details(arrived, carton)
    }

    check_report(cartons, edit rng)
  })
}

// Random scans seldom keep to a plan for long, so these are drawn from it, with a few strays.
test "however a plan is scanned, the replies, the lists and the report match the model" (
  seed: u32,
) {
  set_time_limit(2m)
  with_server(() => {
    _ = add_crew()
    var rng = random.new(seed), cartons = List<Carton>()
    for id in 1..=4 {
      plan = ledger.random_plan(edit rng)
      var carton = Carton { sent: 6, plan }, actions = List<Action>(), left = 6
      check_details(pack(admin(), "A-{id}", 6, plan: plan), carton)
      for leg in plan {
        for _ in 0..[0, 0, 1, 1, 2][rng.below(5)] {
          if rng.chance(0.3) { left = rng.between(0, left) }
          counted: Int? = if rng.chance(0.4) { left } else { none }
          actions.push(:take_over(leg, counted, rng.chance(0.1)))
        }
      }

      if rng.chance(0.8) {
        actions.push(:arrive([0, left, rng.between(0, 6)][rng.below(3)]))
      }

      for action in actions {
        reply = send_action(admin(), id, action)
        expect reply.status() == carton.answer(:manager, action)
        if reply.status() < 300 { check_details(reply, carton) }
      }

      cartons.push(carton)
    }

    check_report(cartons, edit rng)
  })
}
