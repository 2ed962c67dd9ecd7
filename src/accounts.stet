// Clerks add accounts, and hand out their tokens.
import error
import json { Json }
import sql { Row }
import server/auth
import server/db { Page, Tx }
import server/http { Created, Staff }
import server/owned
import server/row
import server/verbs { Verbs }
import ./access { Clerk, Login, Role }
import ./writes

pub fn add_routes(edit router: http.Router<Login>) {
  router.read("GET /accounts", list_accounts)
  writes.add(edit router, "POST /accounts", add_account)

  // A token is never stored, so a retry can't be sent the same one. It gets a new one.
  writes.add(edit router, "POST /accounts/:id/token", replace_token, key: :ignored)
}

type Name = Text where 1 <= it.char_count() <= 100

data Account is Json, Row { id: Int, name: Text, role: Role }

fn list_accounts(clerk: Staff<Login>, paging: owned.Wanted<100>) -> Page<Account> {
  db.page<Account>(access.accounts(clerk), "id", paging.page())
}

data NewAccount is Json { name: Name, role: Role }
data Added is Json, Row { id: Int }

fn add_account(clerk: Clerk, edit tx: Tx, new: NewAccount) -> Created<Added> {
  Created(row.required(tx.execute_one<Added>("""
    insert into {access.accounts_to_edit(clerk)} (name, role) values ({new.name}, {new.role})
    returning *
    """)))
}

// The account's last token stops working. `must_change` fails with 404 if no row matches.
fn replace_token(clerk: Clerk, edit tx: Tx, id: Int) -> http.Response {
  if id == access.admin_id {
    fail error.conflict(
      "change ADMIN_TOKEN to replace the admin's token",
      code: "token_is_a_setting",
    )
  }

  token = auth.new_token()
  access.lock_token(edit tx, id)
  tx.must_change(
    "update {access.accounts_to_edit(clerk)} set token_hash = {token.hash} where id = {id}"
  )
  http.json_with_token(201, "token", token)
}
