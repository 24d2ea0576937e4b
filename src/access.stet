// Who is calling, and which tables they may change. The whole hangar shares its data, so anyone who
// is signed in may read it.

import error
import json { Json }
import keys
import sql { Row }
import server/auth
import server/db { Tx }
import server/http { SignedIn, Staff }
import server/row
import server/row_ids { Id }
import server/tables
import server/verbs

// ## Callers

pub type Role = planner | mechanic | inspector
pub Role is Json
pub Role is Row

// The admin manages the accounts, and has none. So the admin's token can neither plan nor sign.
pub type Login = admin | person(account: Int, token_hash: [u8; 32])

// Idempotency keys go by this, so they outlast a token.
fn Login.name(self) -> Text {
  match self {
    :admin => "admin"
    :person(account, _) => "{account}"
  }
}

pub const admin_rank = 1
const account_rank = 0

data TokenOwner is Row { id: Int }

// The admin's token is a setting. Every other is stored, as its hash.
pub fn sign_in(request: http.SignInRequest, admin_token: keys.Key) -> auth.SignIn<Login> {
  proof = auth.verify_key("ADMIN_TOKEN", request.bearer(), admin_token) catch e {
    return auth.key_unavailable(e)
  }

  if proof is not none {
    return auth.by_proof_lookup_with_id(proof, _ => :found(Login.admin, admin_rank), Login.name)
  }

  auth.by_hash_with_id(request.bearer(), find_person, Login.name)
}

fn find_person(take hash: [u8; 32]) -> auth.LookupResult<Login> {
  owner = Accounts.whole().find_by_token<TokenOwner>("token_hash", hash) else return :unknown
  :found(:person(owner.id, hash), account_rank)
}

// Returns the caller's account, whose token and role then can't change until the commit. Fails with
// 401 if the token has been taken away since sign-in, or with 403 for another role.
fn account_with_role(edit tx: Tx, caller: SignedIn<Login>, allowed: [Role]) -> Int {
  claim if succeeds {
    caller.id is :person(account, token_hash)
      and result == account
      and hold_account(_, account) returned _
      and after hold_account returned _ {
        any current_role(_, id, hash) returned found {
          id == account and hash == token_hash and found is some(role) and allowed.has(role)
        }
      }
  }

  :person(account, token_hash) = caller.id else fail wrong_role()
  hold_account(edit tx, account)
  role = current_role(edit tx, account, token_hash) else fail error.new(401, "sign in to do this")
  if not allowed.has(role) { fail wrong_role() }
  account
}

fn wrong_role() -> error.Error { error.forbidden("Your role doesn't allow that.") }

// It's none if that's no longer the account's token.
fn current_role(edit tx: Tx, account: Int, token_hash: [u8; 32]) -> Role? {
  claim if succeeds { Tx.one<Role> returned result }

  tx.one<Role>("select role from {accounts()} where id = {account} and token_hash = {token_hash}")
}

// A person's writes share their account's lock, and the admin needs it alone. It isn't the row's
// own lock, since Postgres lets new sharers of a row pass the admin, so a busy token couldn't be
// revoked.
fn hold_account(edit tx: Tx, account: Int) {
  _ = tx.one<Int>("select 1 from pg_advisory_xact_lock_shared({lock_of(account)})")
}

type LockKey {}

fn lock_of(account: Int) -> sql.Fragment<LockKey> {
  "hashtextextended(current_schema() || ' account', {account})"
}

pub check Planner { pub readonly id: Int }

pub Planner is verbs.Caller<Login> {
  checks = ["planner"]
  fn admit(take by: SignedIn<Login>, _given: (), edit tx: Tx) -> Planner {
    Planner { id: account_with_role(edit tx, by, [:planner]) }
  }
}

// Someone who may sign work. An inspector may too, but then can't inspect it.
pub check Signer { pub readonly id: Int }

pub Signer is verbs.Caller<Login> {
  checks = ["mechanic or inspector"]
  fn admit(take by: SignedIn<Login>, _given: (), edit tx: Tx) -> Signer {
    Signer { id: account_with_role(edit tx, by, [:mechanic, :inspector]) }
  }
}

pub check Inspector { pub readonly signer: Signer }

pub Inspector is verbs.Caller<Login> {
  checks = ["inspector"]
  fn admit(take by: SignedIn<Login>, _given: (), edit tx: Tx) -> Inspector {
    Inspector { signer: Signer { id: account_with_role(edit tx, by, [:inspector]) } }
  }
}

// Someone who may add work to a visit, but not take any away. src/main.stet claims that an
// inspector only does so in a rejection.
pub check Assigner { pub readonly id: Int }

pub fn Planner.assigner(self) -> Assigner { Assigner { id: @id } }
pub fn Inspector.assigner(self) -> Assigner { Assigner { id: @signer.id } }

// ## Tables

pub type Accounts {}
Accounts is tables.Shared { name = "account" }

pub Accounts is row_ids.Table {
  Key = Int
  fn column() -> row_ids.Column { Accounts.whole().ids_in("id") }
}

pub fn accounts() -> sql.Rows<Accounts> { Accounts.rows().read_only() }
pub fn accounts_to_add(_: Staff<Login>) -> sql.Writable<Accounts, sql.Everyone> { Accounts.rows() }

// Waits for the account's writes that are under way, and holds off any more until the commit.
pub fn lock_account(edit tx: Tx, _: Staff<Login>, id: Int) -> sql.Writable<Accounts, sql.Everyone> {
  _ = tx.one<Int>("select 1 from pg_advisory_xact_lock({lock_of(id)})")
  Accounts.rows().where("id = {id}")
}

pub type Templates {}
Templates is tables.Shared { name = "template" }

pub Templates is row_ids.Table {
  fn column() -> row_ids.Column { Templates.whole().ids_in("code") }
}

pub fn templates() -> sql.Rows<Templates> { Templates.rows().read_only() }
pub fn templates_for(_: Planner) -> sql.Writable<Templates, sql.Everyone> { Templates.rows() }

pub type Aircraft {}
Aircraft is tables.Shared { name = "aircraft" }

pub fn aircraft() -> sql.Rows<Aircraft> { Aircraft.rows().read_only() }
pub fn aircraft_for(_: Planner) -> sql.Writable<Aircraft, sql.Everyone> { Aircraft.rows() }

// Waits for the other changes to this aircraft's jobs and steps, and holds off any more until the
// commit. So what's read after this stays true, and what was read before it has to be read again.
pub fn lock_aircraft(edit tx: Tx, registration: Str) {
  _ = row.required(tx.one<Text>("""
    select registration from {Aircraft.rows()} where registration = {registration} for no key update
    """))
}

// Waits for the other new visits of this aircraft, with any hyphens, and holds off any more until
// the commit. So two spellings can't both come first. A new aircraft has no row to lock yet.
pub fn lock_spellings(edit tx: Tx, unhyphenated: Str) {
  _ = tx.one<Int>("""
    select 1 from pg_advisory_xact_lock(
      hashtextextended(current_schema() || ' aircraft ' || {unhyphenated}, 0))
    """)
}

pub type Visits {}

Visits is tables.Shared {
  name = "visit"
  fixed = ["aircraft"]
}

pub Visits is row_ids.Table {
  Key = Int
  fn column() -> row_ids.Column { Visits.whole().ids_in("id") }
}

pub fn visits() -> sql.Rows<Visits> { Visits.rows().read_only() }
pub fn visits_for(_: Planner) -> sql.Writable<Visits, sql.Everyone> { Visits.rows() }

pub type Jobs {}

Jobs is tables.Shared {
  name = "job"
  fixed = ["template", "title", "panels", "redo_of"]
}

pub Jobs is row_ids.Table {
  Key = Int
  fn column() -> row_ids.Column { Jobs.whole().ids_in("id") }
}

pub fn jobs() -> sql.Rows<Jobs> { Jobs.rows().read_only() }
pub fn jobs_for(_: Planner) -> sql.Writable<Jobs, sql.Everyone> { Jobs.rows() }
pub fn jobs_to_add(_: Assigner) -> sql.Writable<Jobs, sql.Everyone> { Jobs.rows() }
pub fn jobs_to_sign(_: Signer) -> sql.Writable<Jobs, sql.Everyone> { Jobs.rows() }

pub type StepSets {}

StepSets is tables.Shared {
  name = "step_set"
  fixed = ["visit_id", "aircraft", "panel"]
}

pub StepSets is row_ids.Table {
  Key = Int
  fn column() -> row_ids.Column { StepSets.whole().ids_in("id") }
}

pub fn step_sets() -> sql.Rows<StepSets> { StepSets.rows().read_only() }
pub fn step_sets_for(_: Planner) -> sql.Writable<StepSets, sql.Everyone> { StepSets.rows() }
pub fn step_sets_to_add(_: Assigner) -> sql.Writable<StepSets, sql.Everyone> { StepSets.rows() }
pub fn step_sets_to_rework(_: Inspector) -> sql.Writable<StepSets, sql.Everyone> { StepSets.rows() }
pub fn step_sets_to_sign(_: Signer) -> sql.Writable<StepSets, sql.Everyone> { StepSets.rows() }

pub type Needs {}
Needs is tables.Shared { name = "need" }

pub fn needs() -> sql.Rows<Needs> { Needs.rows().read_only() }
pub fn needs_for(_: Planner) -> sql.Writable<Needs, sql.Everyone> { Needs.rows() }
pub fn needs_to_add(_: Assigner) -> sql.Writable<Needs, sql.Everyone> { Needs.rows() }

pub type Rejections {}
Rejections is tables.Shared { name = "rejection" }

pub fn rejections() -> sql.Rows<Rejections> { Rejections.rows().read_only() }

pub fn rejections_to_add(_: Inspector) -> sql.Writable<Rejections, sql.Everyone> {
  Rejections.rows()
}
