// Devices, and who holds each one.
import error
import format
import json { Json }
import sql { Row }
import server/db { Tx }
import server/http { Created }
import server/row
import server/verbs { Verbs }
import ./access { Credential, Member, Staying }
import ./api { Added, Items }
import ./assets { Entry }
import ./loss_reports { LossReport }
import ./names { Name }
import ./owners { Owner }

pub fn add_routes(edit router: http.Router<Credential>) {
  router.query("GET /clients/:id/devices", list_for_client)
  router.query("GET /agency/devices", list_for_agency)
  router.change("POST /clients/:id/devices", add_for_client)
  router.change("POST /agency/devices", add_for_agency)
  router.change("PATCH /devices/:id", change)
  router.change("DELETE /devices/:id", delete)
}

type Kind = phone | security_key | backup_codes | other
Kind is Json
Kind is Row

pub type Holder = client | staff(Int)
pub Holder is Json

pub fn Holder.of(staff_id: Int?) -> Holder {
  if staff_id is some(id) { :staff(id) } else { :client }
}

fn Holder.staff_id(self) -> Int? {
  if self is :staff(id) { id } else { none }
}

// What staff record about a device. A personal one is its holder's own, and leaves with them.
// Only a name that's sent has to be a `Name`, so a patch starts with none, and not the stored one.
data Details<N> {
  name: N,
  kind: Kind,
  holder: Holder,
  is_personal: Bool = false,
  is_lost: Bool = false,
}

Details<N: Json> is Json { null_is_none = false }

data Stored is Row { entry: Entry, kind: Kind, holder_id: Int?, is_personal: Bool, is_lost: Bool }

fn Stored.details<N>(self, take name: N) -> Details<N> {
  Details {
    name,
    kind: @kind,
    holder: Holder.of(@holder_id),
    is_personal: @is_personal,
    is_lost: @is_lost,
  }
}

data Listed is Json { id: Int, details: format.Flat<Details<Text>> }

fn list_for_client(member: Member, edit tx: Tx, id: Int) -> Items<Listed> {
  list(member, edit tx, :client(id))
}

fn list_for_agency(member: Member, edit tx: Tx) -> Items<Listed> { list(member, edit tx, :agency) }

fn list(member: Member, edit tx: Tx, owner: Owner) -> Items<Listed> {
  owner.check_exists(member, edit tx)
  stored =
    tx.all<Stored>("select * from {owner.assets(member)} where kind <> 'account' order by id")
  Items {
    items: stored.map(device => Listed {
      id: device.entry.id,
      details: format.Flat(device.details(device.entry.name)),
    }),
  }
}

fn add_for_client(member: Member, edit tx: Tx, id: Int, new: Details<Name>) -> Created<Added> {
  add(member, edit tx, :client(id), new)
}

fn add_for_agency(member: Member, edit tx: Tx, new: Details<Name>) -> Created<Added> {
  add(member, edit tx, :agency, new)
}

fn add(member: Member, edit tx: Tx, owner: Owner, new: Details<Name>) -> Created<Added> {
  owner.check_exists(member, edit tx)
  check_details(member, edit tx, owner, new)
  assets.check_quota(member, edit tx, owner)
  names.check_free(member, edit tx, owner, new.name)
  Created(row.required(tx.execute_one<Added>("""
    insert into {access.new_assets(member)} (client_id, name, kind, holder_id, is_personal, is_lost)
    values ({owner.client_id()}, {new.name}, {new.kind}, {new.holder.staff_id()},
      {new.is_personal}, {new.is_lost})
    returning id
    """)))
}

type Patch = http.Patch<Details<Name?>>

// Who is calling decides what the body may be: any patch if they're staying, and only a loss if
// they're leaving. So it's taken as both, and read as just one. A patch wouldn't do for a leaver,
// since it can't say which fields it has.
fn change(
  member: Member,
  edit tx: Tx,
  id: Int,
  report: http.Later<LossReport>,
  patch: http.Later<Patch>,
) {
  if member.staying() is some(staying) {
    apply_patch(staying, edit tx, id, patch.read())
  } else {
    loss_reports.record(member, edit tx, id, report)
  }
}

// A loss or a change of hands is a fact, so it's recorded even if it locks a client out.
fn apply_patch(staying: Staying, edit tx: Tx, id: Int, patch: Patch) {
  member = staying.member
  stored = error.found(tx.find<Stored>(access.devices(member), id))
  new = patch.applied_to(stored.details<Name?>(none))
  owner = stored.entry.owner()
  check_details(member, edit tx, owner, new)
  if new.name is some(name) {
    names.check_free(member, edit tx, owner, name, stored: stored.entry)
  }

  tx.must_change("""
    update {access.editable_devices(staying)}
    set name = {new.name else stored.entry.name}, kind = {new.kind},
      holder_id = {new.holder.staff_id()}, is_personal = {new.is_personal}, is_lost = {new.is_lost}
    where id = {id}
    """)
}

fn check_details<N>(member: Member, edit tx: Tx, owner: Owner, details: Details<N>) {
  if owner is :agency and details.holder is :client {
    fail error.bad_request(
      "Only staff can hold a device that isn't a client's.",
      code: "bad_holder",
    )
  }

  if owner is not :agency and details.is_personal {
    fail error.bad_request("Record a personal device under the agency.", code: "not_personal")
  }

  if details.holder is :staff(id)
      and tx.one<Int>("select id from {access.staff(member)} where id = {id}") is none {
    fail error.bad_request("There's no such member of staff.", code: "bad_holder")
  }
}

fn delete(staying: Staying, edit tx: Tx, id: Int) {
  assets.delete(staying.member, edit tx, access.editable_devices(staying), id)
}
