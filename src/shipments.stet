// Packers record what they send, and event staff count what arrives.
import error
import format
import json { Json }
import sql { Row }
import server/db { Page, Tx }
import server/http { Created }
import server/owned
import server/row_ids { Id }
import server/verbs { Verbs }
import ./access { EventStaff, Packer, Reader, Shipments }
import ./journey { Journey, Units }
import ./legs { Name }
import ./plans { Plan }
import ./skipping

pub fn add_routes(edit router: http.Router<access.Bearer>) {
  // A search by `off_plan` or `missed_by` may have to read every planned shipment.
  options = http.Options { time_limit: 5m }
  router.with(options, group => group.read("GET /shipments", list_shipments))
  router.query("GET /shipments/:id", show_shipment)
  router.change("POST /shipments", pack)
  router.change("PUT /shipments/:id/arrival", count_arrival)
}

pub data Shipment {
  id: Id<Shipments>,
  reference: Text,
  sent: Units,
  plan: Plan?,
  packed_by: Int,
  packed_at: Moment,
  arrived: Units?,
  received_by: Int?,
  arrived_at: Moment?,
}

pub Shipment is Json { writes_null = true }
pub Shipment is Row

pub data Stop {
  id: Int,
  leg_id: Int,
  taken_at: Moment,
  recorded_by: Int,
  counted: Units?,
  counted_by: Int?,
}

pub Stop is Json { writes_null = true }
pub Stop is Row

// ## Reading

// The share of a shortage that arose between two counts.
pub data Part is Json { leg_ids: List<Int>, entered: Units, left: Units, lost: Int }

pub data ShownStop is Json { stop: format.Flat<Stop>, disputed: Bool }

pub data Details {
  shipment: format.Flat<Shipment>,
  stops: List<ShownStop>,
  off_plan: Bool,
  missed_leg_ids: List<Int>,
  shortage: Int?,
  parts: List<Part>,
}

pub Details is Json { writes_null = true }

pub fn find(edit tx: Tx, id: Int) -> Shipment {
  error.found(tx.find<Shipment>(access.shipments(), id))
}

// Whether this shipment has been looked up, and had no arrival.
pub spec fn was_found_traveling(id: Int) -> Bool {
  any find(_, sought) returned shipment { sought == id and shipment.arrived is none }
}

pub fn stops_of(edit tx: Tx, id: Int) -> List<Stop> {
  tx.all<Stop>("select * from {access.stops()} where shipment_id = {id} order by taken_at, id")
}

// Every write ends with this, so one that would leave a count too high is rolled back.
pub fn checked_details(edit tx: Tx, id: Int) -> Details {
  details(find(edit tx, id), stops_of(edit tx, id))
}

fn journey_of(shipment: Shipment, stops: [Stop]) -> Journey {
  // The claims below are worded with this, so it has one of its own.
  claim result.sent == shipment.sent
    and result.arrived == shipment.arrived
    and result.plan == shipment.plan
    and result.stops.map(stop => (stop.leg, stop.counted))
      == stops.map(stop => (stop.leg_id, stop.counted))

  Journey {
    sent: shipment.sent,
    stops: stops.map(stop => journey.Stop { leg: stop.leg_id, counted: stop.counted }),
    arrived: shipment.arrived,
    plan: shipment.plan,
  }
}

fn details(shipment: Shipment, stops: [Stop]) -> Details {
  claim succeeds == journey.may_be_recorded(journey_of(shipment, stops))
  claim if succeeds {
    match shipment.arrived {
      some(arrived) => result.shortage == shipment.sent - arrived
        and result.parts.sum(part => part.lost) == shipment.sent - arrived
        and every part in result.parts { part.lost >= 0 }
      none => result.shortage is none and result.parts.is_empty()
    }
  }

  // Every stop is shown as it was recorded, and is marked if its count is lower than the arrival.
  claim if succeeds {
    result.stops.size == stops.size and every i, stop in stops {
      result.stops[i].stop.value == stop
        and result.stops[i].disputed
          == (stop.counted is some(count) and count < (shipment.arrived else 0))
    }
  }

  claim if succeeds {
    result.off_plan == journey_of(shipment, stops).is_off_plan()
      and result.missed_leg_ids == journey_of(shipment, stops).missed_legs()
  }

  // Each part is what went missing from one undisputed count to the next, on the legs between.
  claim if succeeds and shipment.arrived is some(arrived) {
    counts = stops.filter_map(stop => stop.counted).filter(count => count >= arrived)
    result.parts.map(part => part.entered) == [shipment.sent] + counts
      and result.parts.map(part => part.left) == counts + [arrived]
  }

  claim if succeeds {
    every i, part in result.parts {
      part.lost == part.entered - part.left
        and part.leg_ids
          == journey.legs_after_counts(journey_of(shipment, stops).as_judged().stops, i)
    }
  }

  trip = journey_of(shipment, stops)
  prove trip.stops.filter_map(stop => stop.counted) == stops.filter_map(stop => stop.counted)
  if not trip.is_acceptable() {
    fail error.conflict(
      "A count can't be higher than one before it. A manager can correct whichever is wrong.",
      code: "count_rises",
    )
  }

  parts = trip.as_judged().parts().map(part => Part {
    leg_ids: part.legs,
    entered: part.entered,
    left: part.left,
    lost: part.lost(),
  })

  shown = stops.map(stop => ShownStop {
    stop: format.Flat(stop),
    disputed: journey.is_disputed(stop.counted, shipment.arrived),
  })

  Details {
    shipment: format.Flat(shipment),
    stops: shown,
    off_plan: trip.is_off_plan(),
    missed_leg_ids: trip.missed_legs(),
    shortage: trip.shortage(),
    parts,
  }
}

// Whatever counts have been accepted on the way, so is any arrival up to what was sent.
pub proof fn no_count_blocks_an_arrival(shipment: Shipment, stops: [Stop], units: Units) {
  require units <= shipment.sent
  claim if details(shipment, stops) returns _ {
    not (details(Shipment { ..shipment, arrived: units }, stops) fails _)
  }
}

// Whatever the plan, the same records are accepted, and they show the same counts and shortage.
pub proof fn no_plan_changes_a_count(shipment: Shipment, stops: [Stop], plan: Plan?) {
  claim if details(shipment, stops) returns _ {
    not (details(Shipment { ..shipment, plan }, stops) fails _)
  }

  claim if details(shipment, stops) returns one {
    if details(Shipment { ..shipment, plan }, stops) returns other {
      one.shortage == other.shortage
        and one.stops == other.stops
        and one.parts.map(part => part.entered) == other.parts.map(part => part.entered)
        and one.parts.map(part => part.left) == other.parts.map(part => part.left)
    }
  }
}

// Leaving out uncounted scans of a planned carton doesn't change its parts.
pub proof fn skipped_scans_change_no_part(
  shipment: Shipment,
  all: [Stop],
  fewer: [Stop],
  kept: [Int],
) {
  require skipping.only_skips(journey_of(shipment, fewer), journey_of(shipment, all), kept)
  claim if details(shipment, all) returns one {
    if details(shipment, fewer) returns other { one.parts == other.parts }
  }

  skipping.route_is_the_same(journey_of(shipment, fewer), journey_of(shipment, all), kept)
}

fn show_shipment(_: Reader, edit tx: Tx, id: Int) -> Details { checked_details(edit tx, id) }

data Filter is http.Query {
  reference: Text? = none,
  traveling: Bool? = none,
  disputed: Bool? = none,
  off_plan: Bool? = none,
  missed_by: Int? = none,
}

fn list_shipments(_: Reader, filter: Filter, paging: owned.Wanted<100>) -> Page<Shipment> {
  var rows = access.shipments()
  if filter.reference is some(reference) { rows = rows.where("reference = {reference}") }
  if filter.traveling is some(traveling) { rows = rows.where("(arrived is null) = {traveling}") }
  if filter.disputed is some(disputed) {
    rows = rows.where("""
      exists (select 1 from {access.stops()}
        where stop.shipment_id = shipment.id and stop.counted < shipment.arrived) = {disputed}
      """)
  }

  if filter.off_plan is none and filter.missed_by is none {
    return db.page<Shipment>(rows, "id", paging.page())
  }

  // These only save reading shipments that can't match.
  if filter.off_plan == true { rows = rows.where("plan is not null") }
  if filter.missed_by is some(leg_id) { rows = rows.where("{leg_id} = any(plan)") }
  page_where(rows, paging.page(), trip => filter.allows(trip))
}

fn Filter.allows(self, trip: Journey) -> Bool {
  if @off_plan is some(off_plan) and trip.is_off_plan() != off_plan { return false }
  trip.missed_legs().has(@missed_by else return true)
}

data Scanned is Row { shipment: Shipment, scans: List<Int> }

// Counts have no bearing on how a plan was followed, so they aren't read.
fn Scanned.journey(self) -> Journey {
  Journey { ..journey_of(@shipment, []), stops: @scans.map(leg => journey.Stop { leg }) }
}

// How a plan was followed isn't stored, so this reads shipments until it has found a page of them.
// It holds no transaction between batches, so that a long search doesn't keep writers waiting.
fn page_where(
  rows: sql.Rows<Shipments>,
  wanted: db.PageRequest,
  is_wanted: fn(Journey) -> Bool,
) -> Page<Shipment> {
  scanned: sql.Rows<Scanned> = """
    select shipment.*, array(select leg_id from {access.stops()} where shipment_id = shipment.id
      order by taken_at, stop.id) as scans
    from {rows}
    """

  var found = List<Shipment>(), after = copy wanted.after
  while found.size <= wanted.limit {
    batch = db.page<Scanned>(scanned, "id", db.PageRequest { after, limit: 1000 })
    for each in batch.items {
      if is_wanted(each.journey()) { found.push(each.shipment) }
    }

    after = batch.next else break
  }

  // Only the library can make a `next`, so it's asked for the same page by id.
  ids = found.map(shipment => shipment.id.value)
  same = db.page<Shipment>(access.shipments().where("id = any({ids})"), "id", wanted)
  found.truncate(wanted.limit)
  Page { items: found, next: same.next }
}

// ## Writing

pub type UnitsSent = Units where it >= 1

data NewShipment is Json { reference: Name, sent: UnitsSent, plan: Plan? = none }
pub data Count is Json { units: Units }

fn pack(packer: Packer, edit tx: Tx, new: NewShipment) -> Created<Details> {
  // A statement can't take an optional list, so it turns an empty one back into null.
  plan: [Int] = new.plan else []
  for leg_id in plan { legs.check_exists(edit tx, leg_id) }
  id = tx.execute_one<Int>("""
    insert into {access.shipments_to_pack(packer)} (reference, sent, plan, packed_by)
    values ({new.reference}, {new.sent}, nullif({plan}::bigint[], '\{}'), {packer.id})
    on conflict (reference) do nothing returning id
    """)
    else fail error.conflict("Another shipment has that reference.", code: "reference_taken")

  Created(checked_details(edit tx, id))
}

// Whether a count has to be saved. Anyone may repeat one, but only a manager may change it.
pub fn is_new_count(recorded: Units?, count: Count, is_manager: Bool) -> Bool {
  claim if recorded is not none and not is_manager { fails or not result }
  claim if recorded is none or is_manager or recorded == count.units {
    succeeds and result == (recorded != count.units)
  }

  if recorded == count.units { return false }
  if recorded is not none and not is_manager {
    fail error.conflict("Only a manager can change a count.", code: "already_counted")
  }

  true
}

fn count_arrival(staff: EventStaff, edit tx: Tx, id: Int, count: Count) -> Details {
  // Unless they're a manager, event staff only count a shipment that has no arrival yet.
  claim before access.shipments_to_receive(_) { staff.is_manager or was_found_traveling(id) }

  if is_new_count(find(edit tx, id).arrived, count, staff.is_manager) {
    tx.must_change("""
      update {access.shipments_to_receive(staff)}
      set arrived = {count.units}, received_by = {staff.id}, arrived_at = coalesce(arrived_at, now())
      where id = {id}
      """)
  }

  checked_details(edit tx, id)
}
