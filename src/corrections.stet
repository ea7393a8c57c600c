// A manager mends mistaken records, which would otherwise blame the wrong leg for good. To change a
// count, a manager sends it again by its usual route.
import json { Json }
import server/db { Tx }
import server/http
import server/verbs { Verbs }
import ./access { Manager }
import ./legs
import ./plans { Plan }
import ./shipments { Details, UnitsSent }

pub fn add_routes(edit router: http.Router<access.Bearer>) {
  router.change("PUT /shipments/:id/sent", correct_sent)
  router.change("PUT /shipments/:id/plan", correct_plan)
  router.change("DELETE /shipments/:id/plan", remove_plan)
  router.change("DELETE /shipments/:id/arrival", remove_arrival)
  router.change("DELETE /shipments/:id/stops/:stop_id", remove_stop)
  router.change("DELETE /shipments/:id/stops/:stop_id/count", remove_count)
}

data Sent is Json { units: UnitsSent }

fn correct_sent(manager: Manager, edit tx: Tx, id: Int, sent: Sent) -> Details {
  tx.must_change(
    "update {access.shipments_to_correct(manager)} set sent = {sent.units} where id = {id}"
  )
  shipments.checked_details(edit tx, id)
}

data NewPlan is Json { plan: Plan }

fn correct_plan(manager: Manager, edit tx: Tx, id: Int, new: NewPlan) -> Details {
  _ = shipments.find(edit tx, id)  // A missing shipment gets its 404 before a missing leg's 400.
  for leg_id in new.plan { legs.check_exists(edit tx, leg_id) }
  tx.must_change(
    "update {access.shipments_to_correct(manager)} set plan = {new.plan}::bigint[] where id = {id}"
  )
  shipments.checked_details(edit tx, id)
}

fn remove_plan(manager: Manager, edit tx: Tx, id: Int) -> Details {
  tx.must_change("update {access.shipments_to_correct(manager)} set plan = null where id = {id}")
  shipments.checked_details(edit tx, id)
}

// The shipment is then traveling again.
fn remove_arrival(manager: Manager, edit tx: Tx, id: Int) -> Details {
  tx.must_change("""
    update {access.shipments_to_correct(manager)}
    set arrived = null, received_by = null, arrived_at = null where id = {id}
    """)
  shipments.checked_details(edit tx, id)
}

fn remove_stop(manager: Manager, edit tx: Tx, id: Int, stop_id: Int) -> Details {
  tx.must_change(
    "delete from {access.stops_to_correct(manager)} where id = {stop_id} and shipment_id = {id}"
  )
  shipments.checked_details(edit tx, id)
}

fn remove_count(manager: Manager, edit tx: Tx, id: Int, stop_id: Int) -> Details {
  tx.must_change("""
    update {access.stops_to_correct(manager)}
    set counted = null, counted_by = null where id = {stop_id} and shipment_id = {id}
    """)
  shipments.checked_details(edit tx, id)
}
