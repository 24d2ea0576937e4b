// Who is calling, and which tables they may change. The whole hangar shares its data, so anyone who
// is signed in may read it.

import json { Json }
import keys
import sql { Row }
import server/auth
import server/http { Staff }
import server/row_ids { Id }
import server/tables

// ## Callers

pub type Role = planner | mechanic | inspector
pub Role is Json
pub Role is Row

// The admin manages the accounts, and has none. So the admin can neither plan nor sign.
const admin_id: Str = "admin"
pub const admin_rank = 1
const account_rank = 0

data TokenOwner is Row { id: Int }

// The admin's token is a setting. Every other is stored, as its hash.
pub fn sign_in(request: http.SignInRequest, admin_token: keys.Key) -> auth.SignIn<Text> {
  proof = auth.verify_key("ADMIN_TOKEN", request.bearer(), admin_token) catch e {
    return auth.key_unavailable(e)
  }

  if proof is not none {
    return auth.by_proof_lookup(proof, _ => :found(copy admin_id, admin_rank))
  }

  auth.by_hash(request.bearer(), hash => {
    owner = Accounts.whole().find_by_token<TokenOwner>("token_hash", hash) else return :unknown
    :found("{owner.id}", account_rank)
  })
}

// ## Tables

pub type Accounts {}
Accounts is tables.Shared { name = "account" }

pub Accounts is row_ids.Table {
  Key = Int
  fn column() -> row_ids.Column { Accounts.whole().ids_in("id") }
}

pub fn accounts() -> sql.Rows<Accounts> { Accounts.rows().read_only() }
pub fn accounts_for(_: Staff<Text>) -> sql.Writable<Accounts, sql.Everyone> { Accounts.rows() }
