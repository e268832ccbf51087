// Who is calling, and which rows they may reach. Every statement gets its tables from here.
import error
import json { Json }
import keys
import sql { Row }
import server/auth
import server/db { Tx }
import server/http { SignedIn }
import server/owned
import server/tables
import server/verbs

// ## Callers

pub type Role = assistant | manager
pub Role is Json
pub Role is Row

pub type Status = active | leaving | left
pub Status is Json
pub Status is Row

// The first migration adds this manager, whose token is the setting ADMIN_TOKEN.
pub const admin_id = 1

// Whose token a request came with. The admin's isn't stored, and so has no hash.
pub type Credential { staff_id: Int, token_hash: List<u8>? = none }

fn Credential.account_id(self) -> Text { "{@staff_id}" }

data TokenOwner is Row { id: Int }

// This runs before a request's body has arrived, so the token may have ended by the time of its
// transaction. That checks it again, and reads the role.
pub fn sign_in(request: http.SignInRequest, admin_token: keys.Key) -> auth.SignIn<Credential> {
  proof = auth.verify_key("ADMIN_TOKEN", request.bearer(), admin_token) catch e {
    return auth.key_unavailable(e)
  }

  if proof is not none {
    return auth.by_proof_lookup_with_id(
      proof,
      _ => :found(Credential { staff_id: admin_id }, 0),
      admin => admin.account_id(),
    )
  }

  auth.by_hash_with_id(request.bearer(), find_token, found => found.account_id())
}

fn find_token(take hash: [u8; 32]) -> auth.LookupResult<Credential> {
  owner = Staff.whole().find_by_token<TokenOwner>("token_hash", hash) else return :unknown
  :found(Credential { staff_id: owner.id, token_hash: copy hash[..] }, 0)
}

// The server's only tenant. It's just a name to lock, and gives no rows.
type Agency {}
Agency is auth.TenantKind { name = "agency" }

// Has writes run one at a time, across all copies of the server. So whatever a write has checked is
// still true when it's saved. A query doesn't wait.
fn take_turn(edit tx: Tx) { tx.lock(owned.any_tenant<Agency>("agency")) }

// Every request that reaches a table begins here.
fn current_role(edit tx: Tx, caller: Credential) -> Role {
  claim before Tx.one { Tx.lock returned _ }

  take_turn(edit tx)
  tx.one<Role>("""
    select role from {Staff.rows()} where id = {caller.staff_id} and status <> 'left'
      and token_hash is not distinct from {caller.token_hash}
    """)
    else fail error.new(401)
}

// Anyone who works at the agency, even if they're leaving.
pub check Member {}

pub Member is verbs.Caller<Credential> {
  checks = ["employed"]
  fn admit(take by: SignedIn<Credential>, _given: (), edit tx: Tx) -> Member {
    claim if succeeds { Tx.lock returned _ }

    _ = current_role(edit tx, by.id)
    Member {}
  }
}

pub check Manager { pub id: Int, pub member: Member, credential: Credential }

pub Manager is verbs.Caller<Credential> {
  checks = ["employed", "manager"]
  fn admit(take by: SignedIn<Credential>, _given: (), edit tx: Tx) -> Manager {
    claim if succeeds { Tx.lock returned _ }

    if current_role(edit tx, by.id) is not :manager { fail error.forbidden() }
    Manager { id: by.id.staff_id, member: Member {}, credential: by.id }
  }
}

// A `read` route's caller is let in before its handler's own transaction begins. So that has to
// begin with this, or it could show what was recorded after their token ended.
pub fn Manager.check_again(self, edit tx: Tx) {
  if current_role(edit tx, @credential) is not :manager { fail error.forbidden() }
}

// ## Tables

pub type Staff {}
Staff is tables.Shared { name = "staff" }

pub fn staff(_: Member) -> sql.Rows<Staff> { Staff.rows().read_only() }

pub fn editable_staff(_: Manager) -> sql.Writable<Staff, sql.Everyone> { Staff.rows() }

pub type Clients {}
Clients is tables.Shared { name = "client" }

pub fn clients(_: Member) -> sql.Rows<Clients> { Clients.rows().read_only() }

pub fn editable_clients(_: Manager) -> sql.Writable<Clients, sql.Everyone> { Clients.rows() }

pub type Assets {}
Assets is tables.Shared { name = "asset" }

pub fn assets(_: Member) -> sql.Writable<Assets, sql.Everyone> { Assets.rows() }

pub fn devices(member: Member) -> sql.Writable<Assets, sql.Everyone> {
  assets(member).where("kind <> 'account'")
}

pub fn accounts(member: Member) -> sql.Writable<Assets, sql.Everyone> {
  assets(member).where("kind = 'account'")
}

pub type Methods {}
Methods is tables.Shared { name = "method" }

pub fn methods(_: Member) -> sql.Writable<Methods, sql.Everyone> { Methods.rows() }
