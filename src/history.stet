// Reads the records that a report is worked out from.
import sql { Row }
import server/db { Tx }
import ./access
import ./journey { Journey, Stop, Units }
import ./legs { Leg }
import ./plans { Plan }
import ./report_query { Period }

pub fn read_legs(edit tx: Tx) -> List<Leg> {
  tx.all<Leg>("select id, name, kind from {access.legs()} order by id")
}

// `legs` and `counts` have an item for each stop.
data JourneyRow is Row {
  id: Int,
  sent: Units,
  arrived: Units?,
  plan: Plan?,
  legs: List<Int>,
  counts: List<Units?>,
}

fn JourneyRow.journey(self) -> Journey {
  stops = List.filled_by(@legs.size, i => Stop { leg: @legs[i], counted: @counts[i] })
  Journey { sent: @sent, stops, arrived: @arrived, plan: @plan }
}

// Reads in batches, so that other requests get their turns.
pub fn read_journeys(edit tx: Tx, period: Period) -> List<Journey> {
  var shipments = access.shipments()
  if period.since is some(day) {
    shipments = shipments.where("(packed_at at time zone 'UTC')::date >= {day}")
  }

  var journeys = List<Journey>(), last_id = 0
  loop {
    batch = tx.all<JourneyRow>("""
      select id, sent, arrived, plan,
        array(select leg_id from {access.stops()} where shipment_id = shipment.id
          order by taken_at, stop.id) as legs,
        array(select counted from {access.stops()} where shipment_id = shipment.id
          order by taken_at, stop.id) as counts
      from {shipments} where id > {last_id} order by id limit 1000
      """)

    last_id = batch.last()?.id else return journeys
    for each in batch { journeys.push(each.journey()) }
  }
}
