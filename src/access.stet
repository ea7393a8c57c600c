// Who is calling, and which rows they may reach. A statement takes each table from one of these
// functions, so a handler can only write what its caller may.

import error
import json { Json }
import keys
import sql { Row }
import server/auth
import server/db { Tx }
import server/http { SignedIn, Staff }
import server/row_ids
import server/tables
import server/verbs

// ## Callers

// In order of rank, since the library knows a role by its number.
pub type Role = packer | handler | event_staff | manager
pub Role is Json
pub Role is Row

// A migration adds this account, which is a manager.
pub const admin_id = 1

// The token that a request came with. The admin's is a setting, so it has no stored hash.
pub type Bearer { account_id: Int, token_hash: [u8; 32]? }

fn Bearer.account(self) -> Text { "{@account_id}" }

data TokenOwner is Row { id: Int, role: Role }

pub fn sign_in(request: http.SignInRequest, admin_token: keys.Key) -> auth.SignIn<Bearer> {
  proof = auth.verify_key("ADMIN_TOKEN", request.bearer(), admin_token) catch e {
    return auth.key_unavailable(e)
  }

  if proof is not none {
    return auth.by_proof_lookup_with_id(
      proof,
      _ => :found(Bearer { account_id: admin_id, token_hash: none }, Int(Role.manager)),
      bearer => bearer.account(),
    )
  }

  auth.by_hash_with_id(
    request.bearer(),
    hash => {
      owner = Accounts.whole().find_by_token<TokenOwner>("token_hash", hash) else return :unknown
      :found(Bearer { account_id: owner.id, token_hash: hash }, Int(owner.role))
    },
    bearer => bearer.account(),
  )
}

data Holder is Row { id: Int, leg_id: Int? }

// A caller can hold back a request's body until their token has been revoked. So each `admit` looks
// for the token again, which for a write is in that write's own transaction.
fn holder_of(edit tx: Tx, caller: SignedIn<Bearer>) -> Holder {
  // It only fails if sign-in named no account, or the query fails or finds nobody.
  claim fails
    == (SignedIn.owner failed _ or Tx.one<Holder> failed _ or Tx.one<Holder> returned none)

  tx.one<Holder>("""
    select id, leg_id from {Accounts.readable(caller.owner())}
    where token_hash is not distinct from {caller.id.token_hash}
    """)
    else fail error.new(401)
}

spec fn lookup_failed(token: Bearer) -> Bool {
  any holder_of(_, caller) failed _ { caller.id == token }
}

// Any account may read.
pub check Reader {}
pub check Manager { staff: Staff<Bearer> }

// A manager may do anyone's job, so each of these admits one too.
pub check Packer { pub id: Int }
pub check EventStaff { pub id: Int, pub is_manager: Bool }
pub check Handler { pub id: Int, pub is_manager: Bool, pub leg_id: Int? }

pub Reader is verbs.Caller<Bearer> {
  checks = ["token"]
  may_write = false
  fn admit(take by: SignedIn<Bearer>, _given: (), edit tx: Tx) -> Reader {
    _ = holder_of(edit tx, by)
    Reader {}
  }
}

pub Manager is verbs.Caller<Bearer> {
  checks = ["token"]
  fn admit(take by: Staff<Bearer>, _given: (), edit tx: Tx) -> Manager {
    _ = holder_of(edit tx, http.caller_of_staff(by))
    Manager { staff: by }
  }
}

pub Packer is verbs.Caller<Bearer> {
  checks = ["token", "not handler", "not event_staff"]
  fn admit(take by: SignedIn<Bearer>, _given: (), edit tx: Tx) -> Packer {
    claim succeeds
      == ((by.role == Int(Role.packer) or by.role == Int(Role.manager))
        and not lookup_failed(by.id))

    Packer { id: admit_as(edit tx, by, :packer).id }
  }
}

pub EventStaff is verbs.Caller<Bearer> {
  checks = ["token", "not packer", "not handler"]
  fn admit(take by: SignedIn<Bearer>, _given: (), edit tx: Tx) -> EventStaff {
    claim succeeds
      == ((by.role == Int(Role.event_staff) or by.role == Int(Role.manager))
        and not lookup_failed(by.id))

    claim if succeeds { result.is_manager == (by.role == Int(Role.manager)) }

    holder = admit_as(edit tx, by, :event_staff)
    EventStaff { id: holder.id, is_manager: by.role == Int(Role.manager) }
  }
}

pub Handler is verbs.Caller<Bearer> {
  checks = ["token", "not packer", "not event_staff"]
  fn admit(take by: SignedIn<Bearer>, _given: (), edit tx: Tx) -> Handler {
    claim succeeds
      == ((by.role == Int(Role.handler) or by.role == Int(Role.manager))
        and not lookup_failed(by.id))

    claim if succeeds { result.is_manager == (by.role == Int(Role.manager)) }

    holder = admit_as(edit tx, by, :handler)
    Handler { id: holder.id, is_manager: by.role == Int(Role.manager), leg_id: holder.leg_id }
  }
}

// Handlers are the suspects, so none may speak for another's leg.
pub fn Handler.check_works_for(self, leg_id: Int) {
  claim succeeds == (@is_manager or @leg_id == leg_id)

  if not @is_manager and @leg_id != leg_id {
    fail error.forbidden("You can only record for your own leg.", code: "other_leg")
  }
}

fn admit_as(edit tx: Tx, caller: SignedIn<Bearer>, role: Role) -> Holder {
  check_role(caller, role)
  holder_of(edit tx, caller)
}

fn check_role(caller: SignedIn<Bearer>, role: Role) {
  claim succeeds == (caller.role == Int(role) or caller.role == Int(Role.manager))

  if caller.role != Int(role) and caller.role != Int(Role.manager) { fail error.forbidden() }
}

// ## Tables

pub type Accounts {}

Accounts is tables.OfMember {
  name = "account"
  member_column = "id"
}

pub Accounts is row_ids.Table {
  Key = Int
  fn column() -> row_ids.Column { Accounts.whole().ids_in("id") }
}

pub fn accounts_to_manage(manager: Manager) -> sql.Writable<Accounts, sql.Everyone> {
  Accounts.whole().for_staff(manager.staff)
}

pub type Legs {}
Legs is tables.Shared { name = "leg" }

pub Legs is row_ids.Table {
  Key = Int
  fn column() -> row_ids.Column { Legs.whole().ids_in("id") }
}

pub fn legs() -> sql.Rows<Legs> { Legs.rows().read_only() }
pub fn legs_to_manage(_: Manager) -> sql.Writable<Legs, sql.Everyone> { Legs.rows() }

pub type Shipments {}
Shipments is tables.Shared { name = "shipment" }

pub Shipments is row_ids.Table {
  Key = Int
  fn column() -> row_ids.Column { Shipments.whole().ids_in("id") }
}

pub fn shipments() -> sql.Rows<Shipments> { Shipments.rows().read_only() }
pub fn shipments_to_pack(_: Packer) -> sql.Writable<Shipments, sql.Everyone> { Shipments.rows() }

pub fn shipments_to_receive(_: EventStaff) -> sql.Writable<Shipments, sql.Everyone> {
  Shipments.rows()
}

pub fn shipments_to_correct(_: Manager) -> sql.Writable<Shipments, sql.Everyone> {
  Shipments.rows()
}

pub type Stops {}

Stops is tables.Shared {
  name = "stop"
  fixed = ["shipment_id", "leg_id"]
}

pub fn stops() -> sql.Rows<Stops> { Stops.rows().read_only() }
pub fn stops_to_record(_: Handler) -> sql.Writable<Stops, sql.Everyone> { Stops.rows() }
pub fn stops_to_correct(_: Manager) -> sql.Writable<Stops, sql.Everyone> { Stops.rows() }
