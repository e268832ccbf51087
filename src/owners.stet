// Whose a device, an account or a method is.
import error
import json { Json }
import sql
import server/db { Tx }
import ./access { Assets, Member, Methods }

// The agency's things are those that aren't any one client's, such as a shared mailbox or an
// assistant's phone.
pub type Owner = agency | client(Int)
pub Owner is Json

// A row is the agency's if it has no `client_id`.
pub fn Owner.of(client_id: Int?) -> Owner {
  if client_id is some(id) { :client(id) } else { :agency }
}

pub fn Owner.client_id(self) -> Int? {
  if self is :client(id) { id } else { none }
}

pub fn Owner.exists(self, member: Member, edit tx: Tx) -> Bool {
  :client(id) = self else return true
  tx.one<Int>("select id from {access.clients(member)} where id = {id}") is not none
}

// For an owner that a request's path names.
pub fn Owner.check_exists(self, member: Member, edit tx: Tx) {
  if not @exists(member, edit tx) { fail error.not_found() }
}

pub fn Owner.assets(self, member: Member) -> sql.Rows<Assets> { @own(access.assets(member)) }

// The methods that recover this owner's accounts.
pub fn Owner.methods(self, member: Member) -> sql.Rows<Methods> { @own(access.methods(member)) }

fn Owner.own<T: sql.Named>(self, rows: sql.Rows<T>) -> sql.Rows<T> {
  rows.where(match self {
    :agency => "client_id is null"
    :client(id) => "client_id = {id}"
  })
}
