// Managers add accounts, and hand out their tokens.
import error
import json { Json }
import sql { Row }
import server/auth
import server/db { Page, Tx }
import server/http { Created }
import server/owned
import server/row
import server/row_ids { Id }
import server/verbs { Verbs }
import ./access { Accounts, Manager, Role }
import ./legs { Name }

pub fn add_routes(edit router: http.Router<access.Bearer>) {
  router.read("GET /accounts", list_accounts)
  router.change("POST /accounts", add_account)

  // A token is never stored, so a retry can't be sent the same one. It gets a new one.
  router.change("POST /accounts/:id/token", replace_token, key: :ignored)
  router.change("DELETE /accounts/:id/token", revoke_token)
}

data Account is Json, Row { id: Id<Accounts>, name: Text, role: Role, leg_id: Int? }
data NewAccount is Json { name: Name, role: Role, leg_id: Int? = none }

fn list_accounts(manager: Manager, paging: owned.Wanted<100>) -> Page<Account> {
  db.page<Account>(access.accounts_to_manage(manager), "id", paging.page())
}

fn add_account(manager: Manager, edit tx: Tx, new: NewAccount) -> Created<Account> {
  if (new.role == :handler) != (new.leg_id is not none) {
    fail error.bad_request("A handler needs a leg_id, and nobody else has one.")
  }

  if new.leg_id is some(leg_id) { legs.check_exists(edit tx, leg_id) }

  Created(row.required(tx.execute_one<Account>("""
    insert into {access.accounts_to_manage(manager)} (name, role, leg_id)
    values ({new.name}, {new.role}, {new.leg_id}) returning id, name, role, leg_id
    """)))
}

// The account's last token stops working.
fn replace_token(manager: Manager, edit tx: Tx, id: Int) -> http.Response {
  refuse_admin(id)
  token = auth.new_token()
  tx.must_change(
    "update {access.accounts_to_manage(manager)} set token_hash = {token.hash} where id = {id}"
  )
  http.json_with_token(201, "token", token)
}

fn revoke_token(manager: Manager, edit tx: Tx, id: Int) {
  refuse_admin(id)
  tx.must_change(
    "update {access.accounts_to_manage(manager)} set token_hash = null where id = {id}"
  )
}

fn refuse_admin(id: Int) {
  if id == access.admin_id {
    fail error.conflict("This account's token is the ADMIN_TOKEN setting.", code: "admin_account")
  }
}
