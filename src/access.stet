// Who is calling, and which rows they may reach. Every statement gets its tables from here.
import error
import json { Json }
import keys
import sql { Row }
import server/auth
import server/db { Tx }
import server/http { SignedIn }
import server/owned
import server/tables
import server/verbs

// ## Callers

pub type Role = assistant | manager
pub Role is Json
pub Role is Row

pub type Status = active | leaving | left
pub Status is Json
pub Status is Row

// The first migration adds this manager, whose token is the setting ADMIN_TOKEN.
pub const admin_id = 1

// Whose token a request came with. The admin's isn't stored, and so has no hash.
pub type Credential { staff_id: Int, token_hash: List<u8>? = none }

fn Credential.account_id(self) -> Text { "{@staff_id}" }

data TokenOwner is Row { id: Int }

// This runs before a request's body has arrived, so the token may have ended by the time of its
// transaction. That checks it again, and reads the role.
pub fn sign_in(request: http.SignInRequest, admin_token: keys.Key) -> auth.SignIn<Credential> {
  proof = auth.verify_key("ADMIN_TOKEN", request.bearer(), admin_token) catch e {
    return auth.key_unavailable(e)
  }

  if proof is not none {
    return auth.by_proof_lookup_with_id(
      proof,
      _ => :found(Credential { staff_id: admin_id }, 0),
      admin => admin.account_id(),
    )
  }

  auth.by_hash_with_id(request.bearer(), find_token, found => found.account_id())
}

fn find_token(take hash: [u8; 32]) -> auth.LookupResult<Credential> {
  owner = Staff.whole().find_by_token<TokenOwner>("token_hash", hash) else return :unknown
  :found(Credential { staff_id: owner.id, token_hash: copy hash[..] }, 0)
}

// The server's only tenant. It's just a name to lock, and gives no rows.
type Agency {}
Agency is auth.TenantKind { name = "agency" }

// Has writes run one at a time, across all copies of the server. So whatever a write has checked is
// still true when it's saved. A query doesn't wait.
fn take_turn(edit tx: Tx) { tx.lock(owned.any_tenant<Agency>("agency")) }

data Position is Row { role: Role, is_leaving: Bool }

// Every request that reaches a table begins here.
fn current_position(edit tx: Tx, caller: Credential) -> Position {
  claim before Tx.one { Tx.lock returned _ }

  take_turn(edit tx)
  tx.one<Position>("""
    select role, status = 'leaving' as is_leaving from {Staff.rows()}
    where id = {caller.staff_id} and status <> 'left'
      and token_hash is not distinct from {caller.token_hash}
    """)
    else fail error.new(401)
}

// Anyone who works at the agency, even if they're leaving. They can read, add and report a loss.
pub check Member { position: Position }

pub Member is verbs.Caller<Credential> {
  checks = ["employed"]
  fn admit(take by: SignedIn<Credential>, _given: (), edit tx: Tx) -> Member {
    claim if succeeds { Tx.lock returned _ }

    Member { position: current_position(edit tx, by.id) }
  }
}

// Someone who isn't leaving. Only they can change or delete a record, since a leaver could use that
// to clear the warnings about themselves.
pub check Staying { pub readonly member: Member }

pub Staying is verbs.Caller<Credential> {
  checks = ["employed", "staying"]
  fn admit(take by: SignedIn<Credential>, _given: (), edit tx: Tx) -> Staying {
    claim if succeeds { Tx.lock returned _ }

    Member { position: current_position(edit tx, by.id) }.staying() else fail error.forbidden()
  }
}

pub fn Member.role(self) -> Role { @position.role }

pub fn Member.staying(self) -> Staying? {
  if @position.is_leaving { none } else { Staying { member: self } }
}

// A manager, even one who's leaving. That's enough to read the lists.
pub check Manager { pub member: Member, credential: Credential }

pub Manager is verbs.Caller<Credential> {
  checks = ["employed", "manager"]
  fn admit(take by: SignedIn<Credential>, _given: (), edit tx: Tx) -> Manager {
    claim if succeeds { Tx.lock returned _ }

    Manager { member: current_manager(edit tx, by.id), credential: by.id }
  }
}

// A `read` route's caller is let in before its handler's own transaction begins. So that has to
// begin with this, or it could show what was recorded after their token ended.
pub fn Manager.check_again(self, edit tx: Tx) { _ = current_manager(edit tx, @credential) }

pub check StayingManager { pub readonly id: Int, pub readonly staying: Staying }

pub StayingManager is verbs.Caller<Credential> {
  checks = ["employed", "manager", "staying"]
  fn admit(take by: SignedIn<Credential>, _given: (), edit tx: Tx) -> StayingManager {
    claim if succeeds { Tx.lock returned _ }

    staying = current_manager(edit tx, by.id).staying() else fail error.forbidden()
    StayingManager { id: by.id.staff_id, staying }
  }
}

fn current_manager(edit tx: Tx, caller: Credential) -> Member {
  position = current_position(edit tx, caller)
  if position.role is not :manager { fail error.forbidden() }
  Member { position }
}

// ## Tables
// A `new_` function gives a table with none of its rows, so a statement can only add to it.

pub type Staff {}
Staff is tables.Shared { name = "staff" }

pub fn staff(_: Member) -> sql.Rows<Staff> { Staff.rows().read_only() }

pub fn editable_staff(_: StayingManager) -> sql.Writable<Staff, sql.Everyone> { Staff.rows() }

pub type Clients {}
Clients is tables.Shared { name = "client" }

pub fn clients(_: Member) -> sql.Rows<Clients> { Clients.rows().read_only() }

pub fn editable_clients(_: StayingManager) -> sql.Writable<Clients, sql.Everyone> { Clients.rows() }

pub type Assets {}
Assets is tables.Shared { name = "asset" }

pub fn assets(_: Member) -> sql.Rows<Assets> { Assets.rows().read_only() }

pub fn devices(_: Member) -> sql.Rows<Assets> { all_devices().read_only() }

pub fn accounts(_: Member) -> sql.Rows<Assets> { all_accounts().read_only() }

pub fn new_assets(_: Member) -> sql.Writable<Assets, sql.Everyone> { Assets.rows().where("false") }

pub fn editable_devices(_: Staying) -> sql.Writable<Assets, sql.Everyone> { all_devices() }

pub fn editable_accounts(_: Staying) -> sql.Writable<Assets, sql.Everyone> { all_accounts() }

// This is the one change that someone who's leaving can make.
pub fn report_loss(_: Member, edit tx: Tx, device: Int) {
  tx.must_change("update {all_devices()} set is_lost = true where id = {device}")
}

fn all_devices() -> sql.Writable<Assets, sql.Everyone> { Assets.rows().where("kind <> 'account'") }

fn all_accounts() -> sql.Writable<Assets, sql.Everyone> { Assets.rows().where("kind = 'account'") }

pub type Methods {}
Methods is tables.Shared { name = "method" }

pub fn methods(_: Member) -> sql.Rows<Methods> { Methods.rows().read_only() }

pub fn new_methods(_: Member) -> sql.Writable<Methods, sql.Everyone> {
  Methods.rows().where("false")
}

pub fn editable_methods(_: Staying) -> sql.Writable<Methods, sql.Everyone> { Methods.rows() }
