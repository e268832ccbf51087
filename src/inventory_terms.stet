// What an inventory's rows mean. None of this runs. Claims about a reply use these terms, so that
// they don't rest on `Custody` or `reach`, and they have to stay apart from the code that they
// check.
part of inventory

// ## Assets

spec fn Asset.belongs_to(self, owner: Owner) -> Bool {
  match owner {
    :agency => @client_id is none
    :client(id) => @client_id == some(id)
  }
}

pub spec fn Asset.can_be_asked_for(self, owner: Owner) -> Bool {
  @belongs_to(owner) and not @is_personal and not @is_lost and @holder_status == some(:leaving)
}

// A device that no member of staff holds is with its client.
pub spec fn Asset.is_in_hands_of(self, owner: Owner) -> Bool {
  is_at_agency =
    owner is :agency and @belongs_to(owner) and not @is_personal and @holder_status == some(:active)
  not @is_lost and (@holder_status is none or is_at_agency)
}

spec fn Asset.is_usable_device(self, horizon: Horizon) -> Bool {
  not @is_account
    and not @is_lost
    and @holder_status != some(:left)
    and (horizon is :today or @holder_status != some(:leaving))
}

pub spec fn Inventory.has_account(self, id: Int) -> Bool {
  @assets.get(id) is some(asset) and asset.is_account and asset.belongs_to(@owner)
}

pub spec fn Inventory.device(self, id: Int) -> Asset? {
  if @assets.get(id) is some(asset) and not asset.is_account { asset } else { none }
}

// ## Standings

spec fn Inventory.devices_are_in(self, ids: Set<Int>, horizon: Horizon) -> Bool {
  every id, asset in @assets {
    if asset.is_usable_device(horizon) { ids.has(id) }
  }
}

spec fn Inventory.can_regain(self, horizon: Horizon, account: Int) -> Bool {
  every closed: Set<Int> {
    if @devices_are_in(closed, horizon) and is_closed(@methods, closed) { closed.has(account) }
  }
}

pub spec fn Inventory.standing(self, account: Int) -> Standing {
  if @can_regain(:after_departures, account) { return :safe }
  if @can_regain(:today, account) { :at_risk } else { :locked_out }
}

// ## Leavers and finders

spec fn Asset.is_lost_or_a_leavers(self) -> Bool {
  not @is_account and (@is_lost or @holder_status is some(:leaving | :left))
}

// `ids` has every leaver's device and every lost one, whoever owns it, and all that they recover.
pub spec fn Inventory.bounds_leavers_and_finders(self, ids: Set<Int>) -> Bool {
  opaque
  is_closed(@methods, ids) and every id, asset in @assets {
    if asset.is_lost_or_a_leavers() { ids.has(id) }
  }
}

// None of the owner's accounts can be recovered from leavers' devices and lost ones alone.
pub spec fn Inventory.is_shut_to_leavers_and_finders(self) -> Bool {
  opaque
  any ids: Set<Int> {
    @bounds_leavers_and_finders(ids) and every id in ids { not @has_account(id) }
  }
}

pub proof fn Inventory.bound_from_records(self, known: Records, ids: Set<Int>) {
  require known == @records(), is_closed(known.methods, ids)
  require every device in known.devices {
    device.custody is :with_owner | :with_staff or ids.has(device.id)
  }

  claim @bounds_leavers_and_finders(ids)

  @every_device_is_recorded(known)
}
