// Handlers record that their leg took a shipment over, and may count it as they do.
import error
import json { Json }
import server/db { Tx }
import server/http { Created }
import server/row
import server/verbs { Verbs }
import ./access { Handler }
import ./journey { Units }
import ./legs
import ./shipments { Count, Details, Shipment, Stop }

pub fn add_routes(edit router: http.Router<access.Bearer>) {
  router.change("POST /shipments/:id/stops", take_custody)
  router.change("PUT /shipments/:id/stops/:stop_id/count", count_on_the_way)
}

const max_stops = 50

// A record that's sent late gives `taken_at`, which puts it in its place on the route.
data NewStop is Json { leg_id: Int, taken_at: Moment? = none, counted: Units? = none }

fn take_custody(handler: Handler, edit tx: Tx, id: Int, new: NewStop) -> Created<Details> {
  claim before access.stops_to_record(_) { handler.is_manager or handler.leg_id == new.leg_id }
  claim before access.stops_to_record(_) { handler.is_manager or shipments.was_found_traveling(id) }

  shipment = shipments.find(edit tx, id)
  handler.check_works_for(new.leg_id)
  legs.check_exists(edit tx, new.leg_id)
  check_may_add(handler, shipment)

  // The database's clock stamps arrivals too, so copies of the server agree on the order.
  now = row.required(tx.one<Moment>("select now()"))
  if (new.taken_at else now) > now { fail error.bad_request("taken_at is in the future.") }
  if shipment.arrived_at is some(arrived_at)
      and not (new.taken_at is some(at) and at <= arrived_at) {
    fail error.conflict(
      "This shipment has arrived, so give a taken_at from before then.",
      code: "already_arrived",
    )
  }

  if shipments.stops_of(edit tx, id).size >= max_stops {
    fail error.conflict("This shipment has no room for more stops.", code: "too_many_stops")
  }

  counted_by = new.counted.map(_ => handler.id)
  tx.execute("""
    insert into {access.stops_to_record(handler)}
      (shipment_id, leg_id, taken_at, recorded_by, counted, counted_by)
    values ({id}, {new.leg_id}, {new.taken_at else now}, {handler.id}, {new.counted}, {counted_by})
    """)

  Created(shipments.checked_details(edit tx, id))
}

fn count_on_the_way(handler: Handler, edit tx: Tx, id: Int, stop_id: Int, count: Count) -> Details {
  // Unless they're a manager, a handler only fills in a missing count, and only for their own leg.
  claim before access.stops_to_record(_) {
    handler.is_manager or any find_stop(_, shipment_id, sought) returned stop {
      shipment_id == id
        and sought == stop_id
        and handler.leg_id == stop.leg_id
        and stop.counted is none
    }
  }

  claim before access.stops_to_record(_) { handler.is_manager or shipments.was_found_traveling(id) }

  stop = find_stop(edit tx, id, stop_id)
  handler.check_works_for(stop.leg_id)
  if shipments.is_new_count(stop.counted, count, handler.is_manager) {
    check_may_add(handler, shipments.find(edit tx, id))
    tx.must_change("""
      update {access.stops_to_record(handler)}
      set counted = {count.units}, counted_by = {handler.id} where id = {stop_id}
      """)
  }

  shipments.checked_details(edit tx, id)
}

// A suspect who has seen what arrived could choose records that move the blame. If the arrival is
// being recorded at the same time, each transaction reads what the other writes, so one runs again.
fn check_may_add(handler: Handler, shipment: Shipment) {
  claim succeeds == (handler.is_manager or shipment.arrived is none)

  if not handler.is_manager and shipment.arrived is not none {
    fail error.conflict(
      "This shipment has arrived. Ask a manager to add the record.",
      code: "already_arrived",
    )
  }
}

fn find_stop(edit tx: Tx, id: Int, stop_id: Int) -> Stop {
  error.found(tx.find<Stop>(access.stops().where("shipment_id = {id}"), stop_id))
}
