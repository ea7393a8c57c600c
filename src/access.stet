// Who is calling, and which rows they may reach. A statement takes each table from one of these
// functions, so a handler can only write what its caller may.

import error
import json { Json }
import keys
import sql { Row }
import server/auth
import server/db { Tx }
import server/http { SignedIn, Staff }
import server/row
import server/row_ids
import server/tables
import server/verbs

// ## Callers

// In order of rank, since the library knows a role by its number.
pub type Role = packer | handler | event_staff | manager
pub Role is Json
pub Role is Row

pub type Manager = Staff<Text>

// A migration adds this account, which is a manager.
pub const admin_id = 1

data TokenOwner is Row { id: Int, role: Role }

// The admin's token is a setting. Every other is stored, as its hash.
pub fn sign_in(request: http.SignInRequest, admin_token: keys.Key) -> auth.SignIn<Text> {
  proof = auth.verify_key("ADMIN_TOKEN", request.bearer(), admin_token) catch e {
    return auth.key_unavailable(e)
  }

  if proof is not none {
    return auth.by_proof_lookup(proof, _ => :found("{admin_id}", Int(Role.manager)))
  }

  auth.by_hash(request.bearer(), hash => {
    owner = Accounts.whole().find_by_token<TokenOwner>("token_hash", hash) else return :unknown
    :found("{owner.id}", Int(owner.role))
  })
}

// A manager may do anyone's job, so each of these admits one too.
pub check Packer { pub id: Int }
pub check EventStaff { pub id: Int, pub is_manager: Bool }
pub check Handler { pub id: Int, pub is_manager: Bool, pub leg_id: Int? }

pub Packer is verbs.Caller<Text> {
  checks = ["not handler", "not event_staff"]
  fn admit(take by: SignedIn<Text>, _given: (), edit _tx: verbs.NoDatabase) -> Packer {
    claim succeeds == (by.role == Int(Role.packer) or by.role == Int(Role.manager))

    Packer { id: admit_as(by, :packer) }
  }
}

pub EventStaff is verbs.Caller<Text> {
  checks = ["not packer", "not handler"]
  fn admit(take by: SignedIn<Text>, _given: (), edit _tx: verbs.NoDatabase) -> EventStaff {
    claim succeeds == (by.role == Int(Role.event_staff) or by.role == Int(Role.manager))
    claim if succeeds { result.is_manager == (by.role == Int(Role.manager)) }

    EventStaff { id: admit_as(by, :event_staff), is_manager: by.role == Int(Role.manager) }
  }
}

pub Handler is verbs.Caller<Text> {
  checks = ["not packer", "not event_staff"]
  fn admit(take by: SignedIn<Text>, _given: (), edit tx: Tx) -> Handler {
    claim if succeeds { by.role == Int(Role.handler) or by.role == Int(Role.manager) }
    claim if succeeds { result.is_manager == (by.role == Int(Role.manager)) }

    id = admit_as(by, :handler)
    leg_id = row.required(tx.one<Int?>("select leg_id from {Accounts.readable(by.owner())}"))
    Handler { id, is_manager: by.role == Int(Role.manager), leg_id }
  }
}

// Handlers are the suspects, so none may speak for another's leg.
pub fn Handler.check_works_for(self, leg_id: Int) {
  claim succeeds == (@is_manager or @leg_id == leg_id)

  if not @is_manager and @leg_id != leg_id {
    fail error.forbidden("You can only record for your own leg.", code: "other_leg")
  }
}

// Returns the caller's account id.
fn admit_as(caller: SignedIn<Text>, role: Role) -> Int {
  if caller.role != Int(role) and caller.role != Int(Role.manager) { fail error.forbidden() }
  caller.id.to_int() else panic("sign_in only gives numbers as ids")
}

// ## Tables

pub type Accounts {}

Accounts is tables.OfMember {
  name = "account"
  member_column = "id"
}

pub Accounts is row_ids.Table {
  Key = Int
  fn column() -> row_ids.Column { Accounts.whole().ids_in("id") }
}

pub fn accounts_to_manage(manager: Manager) -> sql.Writable<Accounts, sql.Everyone> {
  Accounts.whole().for_staff(manager)
}

pub type Legs {}
Legs is tables.Shared { name = "leg" }

pub Legs is row_ids.Table {
  Key = Int
  fn column() -> row_ids.Column { Legs.whole().ids_in("id") }
}

pub fn legs() -> sql.Rows<Legs> { Legs.rows().read_only() }
pub fn legs_to_manage(_: Manager) -> sql.Writable<Legs, sql.Everyone> { Legs.rows() }

pub type Shipments {}
Shipments is tables.Shared { name = "shipment" }

pub Shipments is row_ids.Table {
  Key = Int
  fn column() -> row_ids.Column { Shipments.whole().ids_in("id") }
}

pub fn shipments() -> sql.Rows<Shipments> { Shipments.rows().read_only() }
pub fn shipments_to_pack(_: Packer) -> sql.Writable<Shipments, sql.Everyone> { Shipments.rows() }

pub fn shipments_to_receive(_: EventStaff) -> sql.Writable<Shipments, sql.Everyone> {
  Shipments.rows()
}

pub fn shipments_to_correct(_: Manager) -> sql.Writable<Shipments, sql.Everyone> {
  Shipments.rows()
}

pub type Stops {}

Stops is tables.Shared {
  name = "stop"
  fixed = ["shipment_id", "leg_id"]
}

pub fn stops() -> sql.Rows<Stops> { Stops.rows().read_only() }
pub fn stops_to_record(_: Handler) -> sql.Writable<Stops, sql.Everyone> { Stops.rows() }
pub fn stops_to_correct(_: Manager) -> sql.Writable<Stops, sql.Everyone> { Stops.rows() }
