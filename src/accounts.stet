// The admin adds editors and moderators, and hands out their tokens.
import json { Json }
import sql { Row }
import server/auth
import server/db { Page, Tx }
import server/http { Created }
import server/owned
import server/row
import server/verbs { Verbs }
import ./access { Admin, Role }
import ./replies { Added }
import ./words { Name }

pub fn add_routes(edit router: http.Router<Text>) {
  router.read("GET /accounts", list_accounts)
  router.change("POST /accounts", add_account)
  router.change("PUT /accounts/:id/role", set_role)

  // A token is never stored, so a retry can't be sent the same one. It gets a new one.
  router.change("POST /accounts/:id/token", replace_token, key: :ignored)
  router.change("DELETE /accounts/:id/token", revoke_token)
}

data Account is Json, Row { id: Int, name: Text, role: Role }

fn list_accounts(admin: Admin, paging: owned.Wanted<100>) -> Page<Account> {
  db.page<Account>(access.accounts_to_manage(admin), "id", paging.page())
}

data NewAccount is Json { name: Name, role: Role }

fn add_account(admin: Admin, edit tx: Tx, new: NewAccount) -> Created<Added> {
  Created(row.required(tx.execute_one<Added>("""
    insert into {access.accounts_to_manage(admin)} (name, role) values ({new.name}, {new.role})
    returning id
    """)))
}

data NewRole is Json { role: Role }

fn set_role(admin: Admin, edit tx: Tx, id: Int, new: NewRole) {
  tx.must_change("update {access.accounts_to_manage(admin)} set role = {new.role} where id = {id}")
}

// The account's last token stops working.
fn replace_token(admin: Admin, edit tx: Tx, id: Int) -> http.Response {
  token = auth.new_token()
  accounts = access.accounts_to_manage(admin)
  tx.must_change("update {accounts} set token_hash = {token.hash} where id = {id}")
  http.json_with_token(201, "token", token)
}

fn revoke_token(admin: Admin, edit tx: Tx, id: Int) {
  tx.must_change("update {access.accounts_to_manage(admin)} set token_hash = null where id = {id}")
}
