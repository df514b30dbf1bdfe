// An admin adds and lists accounts, and hands out and ends their tokens.
import json { Json }
import sql { Row }
import server/auth
import server/db { Tx }
import server/http { Created }
import server/row
import server/verbs { Verbs }
import ./access { Admin, Role }
import ./limits
import ./options { NoOptions }

pub fn add_routes(edit router: http.Router<access.Bearer>) {
  // Nothing limits how many accounts a thief can add, and the list has to show them all.
  router.with(limits.heavy, group => { group.query("GET /accounts", list_accounts) })

  router.change("POST /accounts", add_account)

  // A token is never stored, so a retry can't be sent the same one. It gets a new one.
  router.change("POST /accounts/:id/token", replace_token, key: :ignored)

  // A repeat has to run too, or it would say 204 while a token that was made since still works.
  router.change("DELETE /accounts/:id/token", end_token, key: :ignored)
}

type Name = Text where 1 <= it.char_count() <= 100

data Account is Json, Row { id: Int, name: Text, role: Role, has_token: Bool }
data AllAccounts is Json { accounts: List<Account> }

fn list_accounts(admin: Admin, edit tx: Tx, _: NoOptions) -> AllAccounts {
  AllAccounts {
    accounts: tx.all<Account>("""
      select id, name, role, token_hash is not null as has_token
      from {access.accounts_to_list(admin)}
      order by id
      """),
  }
}

data NewAccount is Json { name: Name, role: Role }
data Added is Json, Row { id: Int }

fn add_account(admin: Admin, edit tx: Tx, _: NoOptions, new: NewAccount) -> Created<Added> {
  accounts = access.accounts_for_admin(admin, edit tx)
  Created(row.required(tx.execute_one<Added>("""
    insert into {accounts} (name, role) values ({new.name}, {new.role})
    returning *
    """)))
}

// The account's last token stops working. `must_change` fails with 404 if no row matches.
fn replace_token(admin: Admin, edit tx: Tx, _: NoOptions, id: Int) -> http.Response {
  accounts = access.accounts_for_admin(admin, edit tx)
  token = auth.new_token()
  tx.must_change("update {accounts} set token_hash = {token.hash} where id = {id}")
  http.json_with_token(201, "token", token)
}

// The account stays, and a new token opens it again.
fn end_token(admin: Admin, edit tx: Tx, _: NoOptions, id: Int) {
  accounts = access.accounts_for_admin(admin, edit tx)
  tx.must_change("update {accounts} set token_hash = null where id = {id}")
}
