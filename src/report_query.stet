// What a manager can ask of the report.
import error
import time { Date }
import url
import server/http
import ./findings { Rate }
import ./legs

// Every name that the query may have. The records below are read by these, and any other is
// refused.
type Name = since | depot_allowance | carrier_allowance

// `since` leaves out shipments that were packed before that day, in UTC.
pub data Period { since: Date? = none }
pub Period is http.Query { since as Name.since.name }

pub type Allowance = Rate where 0 <= it <= 1

// The share of the units that each kind of leg may lose.
pub data Allowances { depot: Allowance? = none, carrier: Allowance? = none }

// An empty one is refused. If it were ignored, the report would seem to clear that kind of leg.
pub Allowances is http.Query {
  depot as Name.depot_allowance.name
  carrier as Name.carrier_allowance.name
  null_is_none = false
}

pub fn Allowances.for_kind(self, kind: legs.Kind) -> Allowance? {
  match kind {
    :depot => @depot
    :carrier => @carrier
  }
}

// The library ignores other names, so a misspelt allowance would look like a clean month.
pub fn refuse_unknown_names(request: http.Request) {
  for param in url.parse_query(request.target().cut('?').1 else "") {
    if Name.from_name(param.name) is none {
      refusal = error.bad_request(
        "is unknown. Use {Name.since}, {Name.depot_allowance} or {Name.carrier_allowance}."
      )
      fail error.with_field(refusal, param.name)
    }
  }
}
