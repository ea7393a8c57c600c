// The depots and carriers that shipments pass through.
import error
import json { Json }
import sql { Row }
import unicode
import server/db { Page, Tx }
import server/http { Created }
import server/owned
import server/row
import server/row_ids { Id }
import server/verbs { Verbs }
import ./access { Legs, Manager, Reader }

pub fn add_routes(edit router: http.Router<access.Bearer>) {
  router.read("GET /legs", list_legs)
  router.change("POST /legs", add_leg)
}

// The report's time grows with the fourth power of the number of legs.
const max_legs = 200

pub type Kind = depot | carrier
pub Kind is Json
pub Kind is Row

pub type Name = Text where 1 <= it.char_count() <= 100 and not it.is_blank()

pub data Leg is Json, Row { id: Id<Legs>, name: Text, kind: Kind }
data NewLeg is Json { name: Name, kind: Kind }

fn list_legs(_: Reader, paging: owned.Wanted<200>) -> Page<Leg> {
  db.page<Leg>(access.legs(), "id", paging.page())
}

pub fn check_exists(edit tx: Tx, leg_id: Int) {
  if tx.find<Leg>(access.legs(), leg_id) is none {
    fail error.bad_request("No leg has that leg_id.", code: "unknown_leg")
  }
}

// Two spellings of one name would split a leg's evidence, so they count as the same name.
fn add_leg(manager: Manager, edit tx: Tx, new: NewLeg) -> Created<Leg> {
  legs = access.legs_to_manage(manager)
  if row.required(tx.one<Int>("select count(*) from {legs}")) >= max_legs {
    fail error.conflict("There's no room for more legs.", code: "too_many_legs")
  }

  Created(
    tx.execute_one<Leg>("""
      insert into {legs} (name, name_key, kind)
      values ({new.name}, {unicode.name_key(new.name)}, {new.kind})
      on conflict (name_key) do nothing returning id, name, kind
      """)
      else fail error.conflict("Another leg has that name.", code: "name_taken")
  )
}
