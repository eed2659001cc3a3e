// The admin adds and lists accounts, and hands out their tokens.
import error
import json { Json }
import sql { Row }
import server/auth
import server/db { Page, Tx }
import server/http { Created, Staff }
import server/row
import server/verbs { Verbs }
import ./access { Role }
import ./lists { NoFilter, Paging }
import ./names { Name }
import ./requests { NoQuery }

pub fn add_routes(edit router: http.Router<Text>) {
  router.query("GET /accounts", list)
  router.change("POST /accounts", add_account)

  // A token is never stored, so a retry can't be sent the same one. It gets a new one.
  router.change("POST /accounts/:id/token", replace_token, key: :ignored)
}

data ListedAccount is Json, Row { id: Int, name: Text, role: Role, customer: Text? }

fn list(
  admin: Staff<Text>,
  edit tx: Tx,
  request: http.Request,
  paging: Paging,
) -> Page<ListedAccount> {
  lists.check_query<NoFilter>(request)
  tx.page<ListedAccount>(access.accounts(admin), "id", paging.page())
}

data NewAccount is Json { name: Name, role: Role, customer: Name? }
data Added is Json, Row { id: Int }

fn add_account(
  admin: Staff<Text>,
  edit tx: Tx,
  _query: NoQuery,
  new: NewAccount,
) -> Created<Added> {
  error.check(
    (new.role == :shopper) == (new.customer is not none),
    "a shopper needs a customer, and no other role has one",
  )
  Created(row.required(tx.execute_one<Added>("""
    insert into {access.accounts(admin)} (name, role, customer)
    values ({new.name}, {new.role}, {new.customer}) returning *
    """)))
}

// The account's last token stops working.
fn replace_token(admin: Staff<Text>, edit tx: Tx, id: Int, _query: NoQuery) -> http.Response {
  if id == access.first_admin_id {
    fail error.conflict("this account's token is ADMIN_TOKEN", code: "token_is_a_setting")
  }

  token = auth.new_token()
  tx.must_change("update {access.accounts(admin)} set token_hash = {token.hash} where id = {id}")
  http.json_with_token(201, "token", token)
}
