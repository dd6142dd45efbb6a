// An admin adds accounts, and hands out and revokes their tokens.
import error
import json { Json }
import sql { Row }
import server/auth
import server/db { Page, Tx }
import server/http { Created, Staff }
import server/owned
import server/verbs { Verbs }
import ./access { Role }
import ./companies { Name }

pub fn add_routes(edit router: http.Router<Text>) {
  router.query("GET /accounts", list_accounts)
  router.change("POST /accounts", add_account)
  router.change("POST /accounts/:id/token", replace_token)
  router.change("DELETE /accounts/:id/token", revoke_token)
}

data Account is Json, Row { id: Int, name: Text, role: Role, company_id: Int? }

fn list_accounts(admin: Staff<Text>, edit tx: Tx, paging: owned.Wanted<200>) -> Page<Account> {
  tx.page<Account>(access.accounts(admin), "id", paging.page())
}

data NewAccount { name: Name, role: Role, company_id: Int? }
  where (role == :operator) == (company_id is not none),
    "an operator needs a company_id, and no other role has one"

NewAccount is Json

fn add_account(admin: Staff<Text>, edit tx: Tx, new: NewAccount) -> Created<Account> {
  if new.company_id is some(id) { companies.must_exist(admin, edit tx, id) }
  added = tx.execute_one<Account>("""
    insert into {access.accounts(admin)} (name, role, company_id)
    values ({new.name}, {new.role}, {new.company_id})
    on conflict (name) do nothing returning id, name, role, company_id
    """)
  Created(added else fail error.conflict("An account has that name.", code: "name_taken"))
}

// The account's last token stops working.
fn replace_token(admin: Staff<Text>, edit tx: Tx, id: Int) -> http.Response {
  refuse_first_admin(id)
  token = auth.new_token()
  tx.must_change("update {access.accounts(admin)} set token_hash = {token.hash} where id = {id}")
  http.json_with_token(201, "token", token)
}

fn revoke_token(admin: Staff<Text>, edit tx: Tx, id: Int) {
  refuse_first_admin(id)
  tx.must_change("update {access.accounts(admin)} set token_hash = null where id = {id}")
}

fn refuse_first_admin(id: Int) {
  if id == access.first_admin_id {
    fail error.conflict(
      "That token is the setting ADMIN_TOKEN. To end it, change that and restart the server.",
      code: "token_is_setting",
    )
  }
}
