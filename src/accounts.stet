// The admin adds accounts, hands out their tokens, and assigns catchments to observers.
import error
import json { Json }
import sql { Row }
import server/auth
import server/db { Page, Tx }
import server/http { Created }
import server/verbs { Verbs }
import ./access { Admin, Role }
import ./catchments
import ./districts
import ./replies { Added, Name, Paging }

pub fn add_routes(edit router: http.Router<Text>) {
  router.read("GET /accounts", list_accounts)
  router.change("POST /accounts", add_account)

  // A token is never stored, so a retry can't be sent the same one. It gets a new one.
  router.change("POST /accounts/:id/token", replace_token, key: :ignored)
  router.change("DELETE /accounts/:id/token", revoke_token)

  router.read("GET /accounts/:id/catchments", list_assignments)
  router.change("PUT /accounts/:id/catchments/:catchment_id", assign)
  router.change("DELETE /accounts/:id/catchments/:catchment_id", unassign)
}

data Account is Json, Row { id: Int, name: Text, role: Role, district_id: Int? }

fn list_accounts(admin: Admin, paging: Paging) -> Page<Account> {
  db.page<Account>(access.accounts(admin), "id", paging.page())
}

data NewAccount is Json { name: Name, role: Role, district_id: Int? = none }
  where (role is :officer) == (district_id is not none),
    "must have a district_id if it's for an officer, and not otherwise"

fn add_account(admin: Admin, edit tx: Tx, new: NewAccount) -> Created<Added> {
  if new.district_id is some(id) { districts.check_id(edit tx, id) }
  replies.created(edit tx, """
    insert into {access.accounts(admin)} (name, role, district_id)
    values ({new.name}, {new.role}, {new.district_id})
    returning id
    """)
}

// The account's last token stops working.
fn replace_token(admin: Admin, edit tx: Tx, id: Int) -> http.Response {
  check_has_stored_token(id)
  token = auth.new_token()
  tx.must_change("update {access.accounts(admin)} set token_hash = {token.hash} where id = {id}")
  http.json_with_token(201, "token", token)
}

fn revoke_token(admin: Admin, edit tx: Tx, id: Int) {
  check_has_stored_token(id)
  tx.must_change("update {access.accounts(admin)} set token_hash = null where id = {id}")
}

fn check_has_stored_token(id: Int) {
  if id == access.first_admin_id {
    fail error.conflict("change ADMIN_TOKEN and restart instead", code: "token_is_a_setting")
  }
}

data Assignment is Json, Row { catchment_id: Int }

fn list_assignments(admin: Admin, id: Int, paging: Paging) -> Page<Assignment> {
  rows = access.assignments(admin).where("observer_id = {id}")
  db.page<Assignment>(rows, "catchment_id", paging.page())
}

fn assign(admin: Admin, edit tx: Tx, id: Int, catchment_id: Int) {
  account = error.found(tx.find<Account>(access.accounts(admin), id))
  catchments.must_exist(edit tx, catchment_id)
  if account.role is not :observer {
    fail error.conflict("only an observer has catchments", code: "not_an_observer")
  }

  tx.execute("""
    insert into {access.assignments(admin)} (observer_id, catchment_id)
    values ({id}, {catchment_id}) on conflict do nothing
    """)
}

fn unassign(admin: Admin, edit tx: Tx, id: Int, catchment_id: Int) {
  tx.must_change("""
    delete from {access.assignments(admin)}
    where observer_id = {id} and catchment_id = {catchment_id}
    """)
}
