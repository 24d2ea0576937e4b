// The admin gives each person an account. None is ever deleted, since signatures name them.
import error
import json { Json }
import sql { Row }
import server/auth
import server/db { Page, Tx }
import server/http { Created, Staff }
import server/owned
import server/row_ids { Id }
import server/verbs { Verbs }
import ./access { Accounts, Login, Role }
import ./bodies
import ./queries { NoFilter, PageReader }

pub fn add_routes(edit router: http.Router<Login>) {
  router.change("POST /accounts", add_account)
  router.read("GET /accounts", list_accounts)
  router.change("PATCH /accounts/:id", change_role)

  // A token is never stored, so a retry can't be sent the same one. It gets a new one.
  router.change("POST /accounts/:id/token", replace_token, key: :ignored)
  router.change("DELETE /accounts/:id/token", revoke_token)
}

type Name = Text where 1 <= it.char_count() <= 100

data NewAccount is Json { name: Name, role: Role }
data Account is Json, Row { id: Id<Accounts>, name: Text, role: Role }

fn add_account(admin: Staff<Login>, edit tx: Tx, new: NewAccount) -> Created<Account> {
  added = tx.execute_one<Account>("""
    insert into {access.accounts_to_add(admin)} (name, role) values ({new.name}, {new.role})
    on conflict (name) do nothing returning id, name, role
    """)
  Created(added else fail error.conflict("Another account has that name.", code: "name_taken"))
}

fn list_accounts(_: PageReader<NoFilter>, paging: owned.Wanted<100>) -> Page<Account> {
  db.page<Account>(access.accounts(), "id", paging.page())
}

data NewRole is Json { role: Role }

// A mechanic who becomes an inspector keeps their account, so their earlier work is still theirs.
fn change_role(admin: Staff<Login>, edit tx: Tx, id: Int, new: NewRole) -> Account {
  account = access.lock_account(edit tx, admin, id)
  error.found(
    tx.execute_one<Account>("update {account} set role = {new.role} returning id, name, role")
  )
}

// The account's last token stops working.
fn replace_token(admin: Staff<Login>, edit tx: Tx, id: Int, body: http.Body) -> http.Response {
  bodies.check_says_nothing(body, :token)
  account = access.lock_account(edit tx, admin, id)
  token = auth.new_token()
  tx.must_change("update {account} set token_hash = {token.hash}")
  http.json_with_token(201, "token", token)
}

fn revoke_token(admin: Staff<Login>, edit tx: Tx, id: Int, body: http.Body) {
  bodies.check_says_nothing(body, :token)
  account = access.lock_account(edit tx, admin, id)
  tx.must_change("update {account} set token_hash = null")
}
