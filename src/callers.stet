// The four kinds of caller. A handler's first parameter is one of them.
part of access

pub type Role = assistant | manager
pub Role is Json
pub Role is Row

pub type Status = active | leaving | left
pub Status is Json
pub Status is Row

// Anyone who works at the agency, even if they're leaving. They can read, add and report a loss.
// Each of the other kinds has one of these as its `member`.
pub check Member { pub readonly id: Int, pub readonly role: Role, is_leaving: Bool }

// Someone who isn't leaving. Only they can change or delete a record, since a leaver could use that
// to clear the warnings about themselves.
pub check Staying { pub readonly member: Member }

// A manager, even one who's leaving. That's enough to read the lists.
pub check Manager { pub readonly member: Member, credential: Credential }

// A manager who isn't leaving, and so can do anything.
pub check StayingManager { pub readonly member: Member, pub readonly staying: Staying }

pub fn Member.staying(self) -> Staying? {
  if @is_leaving { none } else { Staying { member: self } }
}

// A `read` route's caller is let in before its handler's own transaction begins. So that has to
// begin with this, or it could show what was recorded after their token ended.
pub fn Manager.check_again(self, edit tx: Tx) { _ = current_manager(edit tx, @credential) }

// ## Letting each kind in

pub Member is verbs.Caller<Credential> {
  checks = ["employed"]
  fn admit(take by: SignedIn<Credential>, _given: (), edit tx: Tx) -> Member {
    claim if succeeds { Tx.lock returned _ }

    current_member(edit tx, by.id)
  }
}

pub Staying is verbs.Caller<Credential> {
  checks = ["employed", "staying"]
  fn admit(take by: SignedIn<Credential>, _given: (), edit tx: Tx) -> Staying {
    claim if succeeds { Tx.lock returned _ }

    current_member(edit tx, by.id).staying() else fail error.forbidden()
  }
}

pub Manager is verbs.Caller<Credential> {
  checks = ["employed", "manager"]
  fn admit(take by: SignedIn<Credential>, _given: (), edit tx: Tx) -> Manager {
    claim if succeeds { Tx.lock returned _ }

    Manager { member: current_manager(edit tx, by.id), credential: by.id }
  }
}

pub StayingManager is verbs.Caller<Credential> {
  checks = ["employed", "manager", "staying"]
  fn admit(take by: SignedIn<Credential>, _given: (), edit tx: Tx) -> StayingManager {
    claim if succeeds { Tx.lock returned _ }

    member = current_manager(edit tx, by.id)
    StayingManager { member, staying: member.staying() else fail error.forbidden() }
  }
}

// ## What they all check

// The server's only tenant. It's just a name to lock, and gives no rows.
type Agency {}
Agency is auth.TenantKind { name = "agency" }

// Has writes run one at a time, across all copies of the server. So whatever a write has checked is
// still true when it's saved. A query doesn't wait for the lock.
fn take_turn(edit tx: Tx) { tx.lock(owned.any_tenant<Agency>("agency")) }

data Position is Row { role: Role, is_leaving: Bool }

// Every request that reaches a table begins here.
fn current_position(edit tx: Tx, caller: Credential) -> Position {
  claim before Tx.one { Tx.lock returned _ }

  take_turn(edit tx)
  tx.one<Position>("""
    select role, status = 'leaving' as is_leaving from {Staff.rows()}
    where id = {caller.staff_id} and status <> 'left'
      and token_hash is not distinct from {caller.token_hash}
    """)
    else fail error.new(401)
}

fn current_member(edit tx: Tx, caller: Credential) -> Member {
  Position { role, is_leaving } = current_position(edit tx, caller)
  Member { id: caller.staff_id, role, is_leaving }
}

fn current_manager(edit tx: Tx, caller: Credential) -> Member {
  member = current_member(edit tx, caller)
  if member.role is not :manager { fail error.forbidden() }
  member
}
