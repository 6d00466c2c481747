// Who is calling, and which tables they may read or write. A statement takes each table from one of
// these functions, so a handler can only write what its kind of caller may.

import error
import json { Json }
import keys
import sql { Row }
import server/auth
import server/http { SignedIn, Staff }
import server/tables
import server/verbs

// ## Callers

// In order of rank, since the library knows a role by its number.
pub type Role = editor | reviewer | admin
pub Role is Json
pub Role is Row

// The first migration adds this account.
pub const admin_id = 1

data TokenOwner is Row { id: Int, role: Role }

// The admin's token is a setting. Every other is stored, as its hash.
pub fn sign_in(request: http.SignInRequest, admin_token: keys.Key) -> auth.SignIn<Text> {
  proof = auth.verify_key("ADMIN_TOKEN", request.bearer(), admin_token) catch e {
    return auth.key_unavailable(e)
  }

  if proof is not none {
    return auth.by_proof_lookup(proof, _ => :found("{admin_id}", Int(Role.admin)))
  }

  auth.by_hash(request.bearer(), hash => {
    owner = Accounts.whole().find_by_token<TokenOwner>("token_hash", hash) else return :unknown
    :found("{owner.id}", Int(owner.role))
  })
}

// The roles don't include each other, so no account can release a batch that it submitted.
pub check Editor { pub readonly id: Int }
pub check Reviewer { pub readonly id: Int }

pub Editor is verbs.Caller<Text> {
  checks = ["editor"]
  fn admit(take by: SignedIn<Text>, _given: (), edit _tx: verbs.NoDatabase) -> Editor {
    Editor { id: account_in_role(by, :editor) }
  }
}

pub Reviewer is verbs.Caller<Text> {
  checks = ["reviewer"]
  fn admit(take by: SignedIn<Text>, _given: (), edit _tx: verbs.NoDatabase) -> Reviewer {
    Reviewer { id: account_in_role(by, :reviewer) }
  }
}

fn account_in_role(caller: SignedIn<Text>, role: Role) -> Int {
  if caller.role != Int(role) { fail error.forbidden() }
  caller.id.to_int() else panic("sign_in gives an account's number")
}

// ## Tables
// There is one map, and everyone who is signed in may read all that is about it.

pub type Accounts {}

Accounts is tables.OfMember {
  name = "account"
  member_column = "id"
}

pub fn accounts_for_staff(staff: Staff<Text>) -> sql.Writable<Accounts, sql.Everyone> {
  Accounts.whole().for_staff(staff)
}

pub type Segments {}
Segments is tables.Shared { name = "segment" }

pub fn segments() -> sql.Rows<Segments> { Segments.rows().read_only() }
pub fn segments_to_edit(_: Reviewer) -> sql.Writable<Segments, sql.Everyone> { Segments.rows() }

pub type TurnRules {}
TurnRules is tables.Shared { name = "turn_rule" }

pub fn turn_rules() -> sql.Rows<TurnRules> { TurnRules.rows().read_only() }
pub fn turn_rules_to_edit(_: Reviewer) -> sql.Writable<TurnRules, sql.Everyone> { TurnRules.rows() }

pub type Addresses {}
Addresses is tables.Shared { name = "address" }

pub fn addresses() -> sql.Rows<Addresses> { Addresses.rows().read_only() }
pub fn addresses_to_edit(_: Reviewer) -> sql.Writable<Addresses, sql.Everyone> { Addresses.rows() }

pub type Touches {}
Touches is tables.Shared { name = "last_touch" }

pub fn touches() -> sql.Rows<Touches> { Touches.rows().read_only() }
pub fn touches_to_record(_: Reviewer) -> sql.Writable<Touches, sql.Everyone> { Touches.rows() }

// A report is only good for the changes that it was made from, so those are fixed.
pub type Batches {}

Batches is tables.Shared {
  name = "batch"
  fixed = ["changes", "base_version", "editor_id"]
}

pub fn batches() -> sql.Rows<Batches> { Batches.rows().read_only() }

pub fn batches_to_submit(_: Editor) -> sql.Writable<Batches, sql.Everyone> {
  Batches.rows().restrict_to("status = 'open'")
}

pub fn batches_to_decide(_: Reviewer) -> sql.Writable<Batches, sql.Everyone> {
  Batches.rows().where("status = 'open'")
}

// Reports are written by the service, whoever asks for one. package.stet lets only reports.stet
// reach their tables.
pub type Reports {}
Reports is tables.Shared { name = "report" }

pub fn reports() -> sql.Writable<Reports, sql.Everyone> { Reports.rows() }

pub type Summaries {}
Summaries is tables.Shared { name = "vehicle_summary" }

pub fn summaries() -> sql.Writable<Summaries, sql.Everyone> { Summaries.rows() }

pub type Areas {}
Areas is tables.Shared { name = "area" }

pub fn areas() -> sql.Writable<Areas, sql.Everyone> { Areas.rows() }

pub type Exceptions {}
Exceptions is tables.Shared { name = "trap_exception" }

pub fn exceptions() -> sql.Rows<Exceptions> { Exceptions.rows().read_only() }

pub fn exceptions_to_record(_: Reviewer) -> sql.Writable<Exceptions, sql.Everyone> {
  Exceptions.rows()
}
