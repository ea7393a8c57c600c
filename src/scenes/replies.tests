// What the scenes read from the server's replies.
import json
import server/scenarios { Reply }
import ../findings { Rate }
import ./calls { admin }

// One field from each item of a list in the reply.
pub fn column<T: json.Json + Owned>(reply: Reply, list: Str, field: Str) -> List<T> {
  List.filled_by(
    reply.int_at("{list}.size"),
    i => json.try_decode<T>(reply.json_at("{list}.{i}.{field}"))
      else panic("{field} has another type"),
  )
}

pub fn ids_at(reply: Reply, list: Str) -> List<Int> { column<Int>(reply, list, "id") }

pub fn is_conflict(reply: Reply, code: Str) -> Bool {
  reply.status() == 409 and reply.text_at("code") == code
}

// ## A shipment

// Each part's legs, and the counts at its start and its end.
pub fn parts_in(shipment: Reply) -> List<(List<Int>, Int, Int)> {
  legs = column<List<Int>>(shipment, "parts", "leg_ids")
  (entered, left) =
    (column<Int>(shipment, "parts", "entered"), column<Int>(shipment, "parts", "left"))
  List.filled_by(legs.size, i => (legs[i], entered[i], left[i]))
}

pub fn disputed_in(shipment: Reply) -> List<Bool> { column<Bool>(shipment, "stops", "disputed") }

// The legs that a shipment missed, or none if it's off plan.
pub fn missed_in(shipment: Reply) -> List<Int>? {
  if shipment.json_at("off_plan") == "false" {
    return json.decode<List<Int>>(shipment.json_at("missed_leg_ids"))
  }

  expect shipment.json_at("off_plan") == "true" and shipment.json_at("missed_leg_ids") == "[]"
  none
}

pub fn is_off_plan(shipment: Reply) -> Bool { missed_in(shipment) is none }

// ## The report

pub fn groups_in(report: Reply) -> List<List<Int>> {
  List.filled_by(report.int_at("ranking.size"), i => ids_at(report, "ranking.{i}.legs"))
}

// Each entry's legs and rate.
pub fn ranking_in(report: Reply) -> List<(List<Int>, Rate)> {
  (groups, rates) = (groups_in(report), column<Rate>(report, "ranking", "loss_rate"))
  List.filled_by(groups.size, i => (groups[i], rates[i]))
}

pub fn lows_in(report: Reply) -> List<Rate> { column<Rate>(report, "ranking", "low") }

pub fn scans_missed_in(report: Reply) -> List<Int> {
  column<Int>(report, "ranking", "scans_missed")
}

// A figure from the entry that the leg has to itself.
pub fn figure_of(report: Reply, leg: Int, field: Str) -> Rate {
  at = groups_in(report).find([leg]) else panic("the leg has no entry to itself")
  column<Rate>(report, "ranking", field)[at]
}

// ## Asking as the admin

pub fn shipments_with(query: Str) -> List<Int> {
  ids_at(admin().get("/shipments?{query}"), "items")
}

pub const both_at_2_percent: Str = "depot_allowance=0.02&carrier_allowance=0.02"

pub fn names_over(query: Str) -> List<Text> {
  column<Text>(admin().get("/report?{query}"), "over_allowance", "name")
}
