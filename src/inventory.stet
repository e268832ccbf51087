// Reads all that bears on one owner's accounts, and turns it into the records that the rules use.
part losses

import sql { Row }
import server/db { Tx }
import ./access { Member, Status }
import ./chains { Method, follows, has_each, is_closed }
import ./numbered_chains { NumberedChains }
import ./owners { Owner }
import ./records { Custody, Device, Horizon, Records, Standing }
import ./rehearsals { Supposition }

pub data Asset {
  id: Int,
  client_id: Int?,
  name: Text,
  is_account: Bool,
  is_phone: Bool,
  is_backup_codes: Bool,
  is_personal: Bool,
  is_lost: Bool,

  // These are none unless a member of staff holds it.
  holder_id: Int?,
  holder_name: Text?,
  holder_status: Status?,
}

Asset is Row

spec fn Asset.belongs_to(self, owner: Owner) -> Bool {
  match owner {
    :agency => @client_id is none
    :client(id) => @client_id == some(id)
  }
}

pub spec fn Asset.can_be_asked_for(self, owner: Owner) -> Bool {
  @belongs_to(owner) and not @is_personal and not @is_lost and @holder_status == some(:leaving)
}

// A device that no member of staff holds is with its client.
pub spec fn Asset.is_in_hands_of(self, owner: Owner) -> Bool {
  is_at_agency =
    owner is :agency and @belongs_to(owner) and not @is_personal and @holder_status == some(:active)
  not @is_lost and (@holder_status is none or is_at_agency)
}

spec fn Asset.is_usable_device(self, horizon: Horizon) -> Bool {
  not @is_account
    and not @is_lost
    and @holder_status != some(:left)
    and (horizon is :today or @holder_status != some(:leaving))
}

fn Asset.custody(self, owner: Owner) -> Custody {
  claim result.works_today == not (@is_lost or @holder_status == some(:left))
  claim result.lasts == (result.works_today and @holder_status != some(:leaving))

  // Nobody is told to give up their personal device, or to give a client one that others may need.
  claim (result is :returnable) == @can_be_asked_for(owner)
  claim (result is :with_owner) == @is_in_hands_of(owner)

  if @is_lost { return :gone }
  is_owners = Owner.of(@client_id) == owner and not @is_personal
  match @holder_status else return :with_owner {
    :left => :gone
    :leaving => if is_owners { :returnable } else { :leaving }

    // The agency has no hands but its staff's.
    :active => if is_owners and owner is :agency { :with_owner } else { :with_staff }
  }
}

// A client's inventory includes the agency's, since their chains may pass through it.
pub type Inventory {
  pub readonly owner: Owner,
  assets: Map<Int, Asset> = Map(),
  methods: List<Method> = [],
}

pub fn load(member: Member, edit tx: Tx, owner: Owner) -> Inventory {
  agency = Inventory { owner: :agency }.extended_to(member, edit tx, :agency)
  if owner is :client(id) { agency.with_client(member, edit tx, id) } else { agency }
}

// Loads a client's inventory, without reading the agency's again.
pub fn Inventory.with_client(take self, member: Member, edit tx: Tx, id: Int) -> Inventory {
  require @owner is :agency

  @extended_to(member, edit tx, :client(id))
}

data StoredMethod is Row { id: Int, account_id: Int, first_id: Int, second_id: Int? }

fn Inventory.extended_to(take self, member: Member, edit tx: Tx, owner: Owner) -> Inventory {
  found = tx.all<Asset>("""
    select asset.id, asset.client_id, asset.name, asset.is_personal, asset.is_lost,
      asset.kind = 'account' as is_account, asset.kind = 'phone' as is_phone,
      asset.kind = 'backup_codes' as is_backup_codes,
      asset.holder_id, staff.name as holder_name, staff.status as holder_status
    from {owner.assets(member)}
    left join {access.staff(member)} on staff.id = asset.holder_id
    order by asset.id
    """)
  for asset in take found { @assets[asset.id] = asset }

  for row in tx.all<StoredMethod>("select * from {owner.methods(member)} order by id") {
    @methods.push(Method {
      id: row.id,
      account: row.account_id,
      first: row.first_id,
      second: row.second_id,
    })
  }

  @owner = owner
  self
}

// ## Rehearsals

// Returns the inventory that would be loaded if these things had been recorded.
pub fn Inventory.supposing(take self, supposed: Supposition) -> Inventory {
  claim result.is_after(supposed, old self)

  for _, edit asset in @assets { asset.suppose(supposed) }
  self
}

fn Asset.suppose(edit self, supposed: Supposition) {
  claim @is_after(supposed, old self)

  if supposed.lost.has(@id) { @is_lost = true }
  holder = @holder_id else return
  if supposed.leaving.has(holder) and @holder_status == some(:active) { @holder_status = :leaving }
  if supposed.left.has(holder) { @holder_status = :left }
}

// Only a device's loss and its holder's status have changed, and nobody who has left is back.
spec fn Asset.is_after(self, events: Supposition, before: Asset) -> Bool {
  has_left =
    before.holder_status == some(:left) or before.holder_id is some(id) and events.left.has(id)
  gives_notice = before.holder_status == some(:active)
    and before.holder_id is some(id)
    and events.leaving.has(id)
  self == Asset {
    ..before,
    is_lost: before.is_lost or events.lost.has(before.id),
    holder_status: if has_left {
      some(:left)
    } else if gives_notice {
      some(:leaving)
    } else {
      before.holder_status
    },
  }
}

spec fn Inventory.is_after(self, events: Supposition, before: Inventory) -> Bool {
  @owner == before.owner and @methods == before.methods and every id: Int {
    if before.assets.get(id) is some(row) {
      @assets.get(id) is some(asset) and asset.is_after(events, row)
    } else {
      not @assets.has(id)
    }
  }
}

// A rehearsal counts on no more than is really there, whether all, some or none of it has happened.
pub proof fn supposing_improves_nothing(
  recorded: Inventory,
  supposed: Supposition,
  happened: Supposition,
) {
  require supposed.leaving.has_all(happened.leaving),
    supposed.left.has_all(happened.left),
    supposed.lost.has_all(happened.lost)

  spec rehearsed = recorded.supposing(supposed)
  spec real = recorded.supposing(happened)
  claim rehearsed.records().is_no_better_than(recorded.records())
  claim rehearsed.records().is_no_better_than(real.records())

  worse_rows_give_worse_records(rehearsed, recorded)
  worse_rows_give_worse_records(rehearsed, real)
}

proof fn worse_rows_give_worse_records(worse: Inventory, better: Inventory) {
  require worse.methods == better.methods
  require every id, asset in worse.assets {
    better.assets.get(id) is some(row)
      and row.is_account == asset.is_account
      and every horizon: Horizon {
        if asset.is_usable_device(horizon) { row.is_usable_device(horizon) }
      }
  }

  claim worse.records().is_no_better_than(better.records())

  prove every id, row in better.assets {
    row.is_account or better.records().devices
      .has(Device { id, custody: row.custody(better.owner), is_phone: row.is_phone })
  }
}

// ## What the rows mean
// Claims about a reply use these, so that they don't rest on `Custody` or `reach`.

pub spec fn Inventory.has_account(self, id: Int) -> Bool {
  @assets.get(id) is some(asset) and asset.is_account and asset.belongs_to(@owner)
}

pub spec fn Inventory.device(self, id: Int) -> Asset? {
  if @assets.get(id) is some(asset) and not asset.is_account { asset } else { none }
}

spec fn Inventory.devices_are_in(self, ids: Set<Int>, horizon: Horizon) -> Bool {
  every id, asset in @assets {
    if asset.is_usable_device(horizon) { ids.has(id) }
  }
}

spec fn Inventory.can_regain(self, horizon: Horizon, account: Int) -> Bool {
  every closed: Set<Int> {
    if @devices_are_in(closed, horizon) and is_closed(@methods, closed) { closed.has(account) }
  }
}

pub spec fn Inventory.standing(self, account: Int) -> Standing {
  if @can_regain(:after_departures, account) { return :safe }
  if @can_regain(:today, account) { :at_risk } else { :locked_out }
}

spec fn Asset.is_lost_or_a_leavers(self) -> Bool {
  not @is_account and (@is_lost or @holder_status is some(:leaving | :left))
}

// `ids` has every leaver's device and every lost one, whoever owns it, and all that they recover.
pub spec fn Inventory.bounds_leavers_and_finders(self, ids: Set<Int>) -> Bool {
  opaque
  is_closed(@methods, ids) and every id, asset in @assets {
    if asset.is_lost_or_a_leavers() { ids.has(id) }
  }
}

// None of the owner's accounts can be recovered from leavers' devices and lost ones alone.
pub spec fn Inventory.is_shut_to_leavers_and_finders(self) -> Bool {
  opaque
  any ids: Set<Int> {
    @bounds_leavers_and_finders(ids) and every id in ids { not @has_account(id) }
  }
}

pub proof fn Inventory.bound_from_records(self, known: Records, ids: Set<Int>) {
  require known == @records(), is_closed(known.methods, ids)
  require every device in known.devices {
    device.custody is :with_owner | :with_staff or ids.has(device.id)
  }

  claim @bounds_leavers_and_finders(ids)

  prove every id, row in @assets {
    row.is_account
      or known.devices.has(Device { id, custody: row.custody(@owner), is_phone: row.is_phone })
  }
}

pub fn Inventory.records(self) -> Records {
  claim result.methods == @methods
  claim every id: Int {
    result.accounts.count_of(id) == if @has_account(id) { 1 } else { 0 }
  }

  claim every device: Device {
    result.devices.has(device)
      == (@device(device.id) is some(row)
        and device.custody == row.custody(@owner)
        and device.is_phone == row.is_phone)
  }

  claim every horizon: Horizon {
    every id: Int {
      follows(result.methods, result.held(horizon), id) == @can_regain(horizon, id)
    }
  }

  var devices = List<Device>(), accounts = List<Int>()
  for id, asset in @assets {
    invariant every device: Device {
      devices.has(device)
        == (not _rest.has(device.id)
          and @device(device.id) is some(row)
          and device.custody == row.custody(@owner)
          and device.is_phone == row.is_phone)
    }

    if not asset.is_account {
      devices.push(Device { id, custody: asset.custody(@owner), is_phone: asset.is_phone })
    } else if Owner.of(asset.client_id) == @owner {
      accounts.push(id)
    }
  }

  known = Records { devices, accounts, methods: @methods }
  prove every id, row in @assets {
    row.is_account
      or known.devices.has(Device { id, custody: row.custody(@owner), is_phone: row.is_phone })
  }

  prove every horizon: Horizon {
    every id: Int {
      known.held(horizon).has(id)
        == (@assets.get(id) is some(row) and row.is_usable_device(horizon))
    }
  }

  known
}

pub fn Inventory.asset(self, id: Int) -> read Asset {
  @assets.get(id) else panic("a method only names its owner's assets and the agency's")
}
