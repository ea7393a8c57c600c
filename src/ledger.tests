// A plain model of the records and of who may write them, taken from NOTES.md. The server's tests
// send both of them the same calls.
import random
import ./every_way

// Each one's account id is their position plus 1. A handler's leg is in their name.
pub type Person = manager | packer | handler_1 | handler_2 | event_staff

fn Person.id(self) -> Int { Int(self) + 1 }
fn Person.handles(self, leg: Int) -> Bool { self == :manager or @name == "handler_{leg}" }

// A stop is named by its position on the route. A late one is from before any that wasn't late.
pub type Action =
  | take_over(leg: Int, counted: Int?, is_late: Bool)
  | count(stop: Int, units: Int)
  | arrive(units: Int)
  | correct_sent(units: Int)
  | remove_arrival
  | remove_stop(stop: Int)
  | remove_count(stop: Int)
  | correct_plan(legs: List<Int>)
  | remove_plan

pub fn random_plan(edit rng: random.Rng) -> List<Int> {
  var legs = List.filled_by(rng.between(1, 7), _ => rng.between(1, 3))
  legs.dedup()
  legs
}

// Half are by someone whose job it may be, so that the records get somewhere.
pub fn random_call(edit rng: random.Rng) -> (Person, Action) {
  (stop, units, leg) = (rng.below(4), rng.between(0, 6), rng.between(1, 3))
  counted: Int? = if rng.chance(0.3) { units } else { none }
  handler = if leg == 1 { Person.handler_1 } else if leg == 2 { :handler_2 } else { :manager }
  (usual, action): (Person, Action) = match rng.below(15) {
    0..=2 => (handler, :take_over(leg, counted, rng.chance(0.4)))
    3..=5 => (handler, :count(stop, units))
    6..=7 => (:event_staff, :arrive(units))
    8 => (:manager, :correct_sent(rng.between(1, 6)))
    9 => (:manager, :remove_arrival)
    10 => (:manager, :remove_stop(stop))
    11 => (:manager, :remove_count(stop))
    12..=13 => (:manager, :correct_plan(random_plan(edit rng)))
    else => (:manager, :remove_plan)
  }

  (if rng.chance(0.5) { usual } else { Person.all[rng.below(Person.all.size)] }, action)
}

pub data Count { units: Int, by: Person }
pub data Visit { leg: Int, by: Person, is_late: Bool, count: Count? }

pub data Carton {
  sent: Int,
  plan: List<Int>? = none,
  visits: List<Visit> = [],
  arrival: Count? = none,
}

// Returns the status that the call should get. A call that's refused changes nothing.
pub fn Carton.answer(edit self, person: Person, action: Action) -> Int {
  var changed = copy self
  status = changed.apply(person, action)
  if status >= 400 { return status }

  // Once a carton has arrived, no call by a handler changes it.
  if @arrival is not none and person is :handler_1 | :handler_2 and changed != self { return 409 }
  if not changed.counts().reversed().is_sorted() { return 409 }
  if (changed.arrival?.units else 0) > changed.sent { return 409 }
  self = changed
  status
}

fn Carton.counts(self) -> List<Int> { [@sent] + @visits.filter_map(visit => visit.count?.units) }

pub fn Carton.disputes(self, visit: Visit) -> Bool {
  visit.count is some(count) and @arrival is some(arrival) and count.units < arrival.units
}

pub fn Carton.is_disputed(self) -> Bool { @visits.any(visit => @disputes(visit)) }

// A stop's count, unless it's disputed.
fn Carton.believed(self, visit: Visit) -> Int? {
  if @disputes(visit) { none } else { visit.count?.units }
}

fn Carton.places(self) -> List<Int>? {
  every_way.best_way(@visits.map(visit => visit.leg), try @plan)
}

pub fn Carton.is_off_plan(self) -> Bool { @plan is not none and @places() is none }

fn Carton.is_missed(self, place: Int) -> Bool {
  places = @places() else return false
  if places.has(place) { return false }
  if places.any(taken => taken > place) { return true }
  arrival = @arrival else return false
  arrival.units > 0 or place == 0 or places.has(place - 1)
}

// A leg's custody, with the count that's believed.
pub data Custody { leg: Int, counted: Int?, is_missed: Bool }

pub fn Carton.route(self) -> List<Custody> {
  scanned =
    @visits.map(visit => Custody { leg: visit.leg, counted: @believed(visit), is_missed: false })
  places = @places() else return scanned
  var route = List<Custody>()
  for place, leg in @plan else [] {
    if @is_missed(place) { route.push(Custody { leg, counted: none, is_missed: true }) }
    for i, scan in scanned {
      if places[i] == place { route.push(scan) }
    }
  }

  route
}

pub fn Carton.missed(self) -> List<Int> {
  @route().filter(custody => custody.is_missed).map(custody => custody.leg)
}

// Each part's legs, and the counts at its start and its end.
pub fn Carton.parts(self) -> List<(List<Int>, Int, Int)> {
  arrival = @arrival else return []
  var parts = List<(List<Int>, Int, Int)>(), legs = List<Int>(), entered = @sent
  for custody in @route() {
    if custody.counted is some(units) {
      parts.push((legs, entered, units))
      legs.clear()
      entered = units
    }

    legs.push(custody.leg)
  }

  parts + [(legs, entered, arrival.units)]
}

fn Carton.apply(edit self, person: Person, action: Action) -> Int {
  match action {
    :take_over(leg, counted, is_late) => {
      if not person.handles(leg) { return 403 }
      if @arrival is not none and not is_late { return 409 }
      at = if is_late { @visits.count(visit => visit.is_late) } else { @visits.size }
      count = counted.map(units => Count { units, by: person })
      @visits.insert(at, Visit { leg, by: person, is_late, count })
      return 201
    }
    :count(stop, units) => {
      if person is :packer | :event_staff { return 403 }
      edit visit = @visits.get(stop) else return 404
      if not person.handles(visit.leg) { return 403 }
      return record(edit visit.count, person, units)
    }
    :arrive(units) => {
      if person is not :event_staff | :manager { return 403 }
      return record(edit @arrival, person, units)
    }
    _ if person != :manager => return 403
    :correct_sent(units) => @sent = units
    :correct_plan(legs) => @plan = legs
    :remove_plan => @plan = none
    :remove_arrival => @arrival = none
    :remove_stop(stop) | :remove_count(stop) if stop >= @visits.size => return 404
    :remove_stop(stop) => _ = @visits.remove(stop)
    :remove_count(stop) => @visits[stop].count = none
  }

  200
}

fn record(edit count: Count?, person: Person, units: Int) -> Int {
  if count?.units == units { return 200 }
  if count is not none and person != :manager { return 409 }
  count = Count { units, by: person }
  200
}

// What was sent and by whom, the plan, the arrival and each stop, as the database would list them.
pub fn Carton.lines(self, id: Int) -> List<Text> {
  plan = @plan.map(legs => legs.map(leg => "{leg}").join(" ")) else "anywhere"
  ["{id}: {@sent} sent by {Person.packer.id()} via {plan}, {describe(@arrival)}"]
    + @visits.map(visit => "{id}: leg {visit.leg} by {visit.by.id()}, {describe(visit.count)}")
}

fn describe(count: Count?) -> Text {
  count.map(known => "{known.units} counted by {known.by.id()}") else "uncounted"
}
