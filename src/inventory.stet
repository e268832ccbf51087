// The rows that bear on one owner's accounts, and the records that the rules make of them.
part inventory_terms, loading, losses, supposing

import sql { Row }
import server/db { Tx }
import ./access { Member, Status }
import ./api { NamedAccount }
import ./chains { Method, follows, has_each, is_closed }
import ./numbered_chains { NumberedChains }
import ./owners { Owner }
import ./records { Custody, Device, Horizon, Records, Standing }
import ./rehearsals { Supposition }

pub data Asset {
  id: Int,
  client_id: Int?,
  name: Text,
  is_account: Bool,
  is_phone: Bool,
  is_backup_codes: Bool,
  is_personal: Bool,
  is_lost: Bool,

  // These are none unless a member of staff holds it.
  holder_id: Int?,
  holder_name: Text?,
  holder_status: Status?,
}

Asset is Row

fn Asset.custody(self, owner: Owner) -> Custody {
  claim result.works_today == not (@is_lost or @holder_status == some(:left))
  claim result.lasts == (result.works_today and @holder_status != some(:leaving))

  // Nobody is told to give up their personal device, or to give a client one that others may need.
  claim (result is :returnable) == @can_be_asked_for(owner)
  claim (result is :with_owner) == @is_in_hands_of(owner)

  if @is_lost { return :gone }
  is_owners = Owner.of(@client_id) == owner and not @is_personal
  match @holder_status else return :with_owner {
    :left => :gone
    :leaving => if is_owners { :returnable } else { :kept_by_leaver }

    // The agency has no hands but its staff's.
    :active => if is_owners and owner is :agency { :with_owner } else { :with_staff }
  }
}

// A client's inventory includes the agency's, since their chains may pass through it.
pub type Inventory {
  pub readonly owner: Owner,
  assets: Map<Int, Asset> = Map(),
  methods: List<Method> = [],
}

pub fn Inventory.records(self) -> Records {
  claim result.methods == @methods
  claim every id: Int {
    result.accounts.count_of(id) == if @has_account(id) { 1 } else { 0 }
  }

  claim every device: Device {
    result.devices.has(device)
      == (@device(device.id) is some(row)
        and device.custody == row.custody(@owner)
        and device.is_phone == row.is_phone)
  }

  claim every horizon: Horizon {
    every id: Int {
      follows(result.methods, result.held(horizon), id) == @can_regain(horizon, id)
    }
  }

  var devices = List<Device>(), accounts = List<Int>()
  for id, asset in @assets {
    invariant every device: Device {
      devices.has(device)
        == (not _rest.has(device.id)
          and @device(device.id) is some(row)
          and device.custody == row.custody(@owner)
          and device.is_phone == row.is_phone)
    }

    if not asset.is_account {
      devices.push(Device { id, custody: asset.custody(@owner), is_phone: asset.is_phone })
    } else if Owner.of(asset.client_id) == @owner {
      accounts.push(id)
    }
  }

  known = Records { devices, accounts, methods: @methods }
  proof @every_device_is_recorded(known)
  prove every horizon: Horizon {
    every id: Int {
      known.held(horizon).has(id)
        == (@assets.get(id) is some(row) and row.is_usable_device(horizon))
    }
  }

  known
}

// `records` says which row each of its devices comes from, and this turns that around.
proof fn Inventory.every_device_is_recorded(self, known: Records) {
  require every device: Device {
    known.devices.has(device)
      == (@device(device.id) is some(row)
        and device.custody == row.custody(@owner)
        and device.is_phone == row.is_phone)
  }

  claim every id, row in @assets {
    row.is_account
      or known.devices.has(Device { id, custody: row.custody(@owner), is_phone: row.is_phone })
  }
}

pub fn Inventory.asset(self, id: Int) -> read Asset {
  @assets.get(id) else panic("a method only names its owner's assets and the agency's")
}

pub fn Inventory.named(self, account: Int) -> NamedAccount {
  NamedAccount { id: account, name: @asset(account).name }
}
