// The plant adds builders and accounts, and hands out their tokens.
import error
import json { Json }
import sql { Row }
import server/auth
import server/db { Page, Tx }
import server/http { Created, Staff }
import server/row
import server/verbs { Verbs }
import /src/access { Role }
import /src/rules/units { Name }
import ./common { Added, Paging }

pub fn add_routes(edit router: http.Router<Text>) {
  router.change("POST /builders", add_builder)
  router.change("POST /accounts", add_account)
  router.query("GET /builders", list_builders)
  router.query("GET /accounts", list_accounts)

  // A token is never stored, so a retry can't be sent the same one. It gets a new one.
  router.change("POST /accounts/:id/token", replace_token, key: :ignored)
}

data NewBuilder is Json { name: Name }

fn add_builder(staff: Staff<Text>, edit tx: Tx, new: NewBuilder) -> Created<Added> {
  Created(
    row.required(
      tx.execute_one<Added>(
        "insert into {access.builders_for_staff(staff)} (name) values ({new.name}) returning *"
      )
    )
  )
}

data NewAccount is Json { name: Name, role: Role, builder_id: Int? }

fn add_account(staff: Staff<Text>, edit tx: Tx, new: NewAccount) -> Created<Added> {
  error.check(
    (new.role is :plant) == (new.builder_id is none),
    "A foreman or a buyer needs a builder_id, and the plant's staff can't have one.",
  )
  if new.builder_id is some(builder_id) {
    _ = error.found(tx.find<Added>(access.builders_for_staff(staff), builder_id))
  }

  Created(row.required(tx.execute_one<Added>("""
    insert into {access.accounts_for_staff(staff)} (name, role, builder_id)
    values ({new.name}, {new.role}, {new.builder_id}) returning *
    """)))
}

data Builder is Json, Row { id: Int, name: Text }

fn list_builders(staff: Staff<Text>, edit tx: Tx, paging: Paging) -> Page<Builder> {
  tx.page<Builder>(access.builders_for_staff(staff), "id", paging.page())
}

data Account is Json, Row { id: Int, name: Text, role: Role, builder_id: Int? }

fn list_accounts(staff: Staff<Text>, edit tx: Tx, paging: Paging) -> Page<Account> {
  tx.page<Account>(access.accounts_for_staff(staff), "id", paging.page())
}

// The account's last token stops working. `must_change` fails with 404 if no row matches.
fn replace_token(staff: Staff<Text>, edit tx: Tx, id: Int) -> http.Response {
  token = auth.new_token()
  tx.must_change(
    "update {access.accounts_for_staff(staff)} set token_hash = {token.hash} where id = {id}"
  )
  http.json_with_token(201, "token", token)
}
