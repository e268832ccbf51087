// Works out which of an owner's safe accounts the loss of one person or device would cost them.
part of inventory

// A person's departure takes all that they hold.
pub type Loss = person(Int) | device(Int)

// ## What a loss means

spec fn Inventory.remaining_devices_are_in(self, ids: Set<Int>, loss: Loss) -> Bool {
  every id, asset in @assets {
    is_taken = loss == :device(id) or loss is :person(person) and asset.holder_id == some(person)
    if asset.is_usable_device(:after_departures) and not is_taken { ids.has(id) }
  }
}

spec fn Inventory.is_safe_after(self, loss: Loss, account: Int) -> Bool {
  every closed: Set<Int> {
    if @remaining_devices_are_in(closed, loss) and is_closed(@methods, closed) {
      closed.has(account)
    }
  }
}

// The account is safe now, and wouldn't be after this loss alone.
pub spec fn Inventory.hangs_on(self, loss: Loss, account: Int) -> Bool {
  opaque
  @standing(account) is :safe and not @is_safe_after(loss, account)
}

// ## Trying losses

// A device that's staying, and the member of staff who holds it.
pub data Held { device: Int, holder: Int? }

pub fn Held.goes_with(self, loss: Loss) -> Bool {
  match loss {
    :person(id) => @holder == some(id)
    :device(id) => @device == id
  }
}

// The devices that are staying, and which of the owner's `accounts` those make safe.
pub type Footing {
  pub readonly loaded: Inventory,
  pub readonly accounts: List<Int>,
  pub readonly held: List<Held>,
  safe: List<Int>,
  chains: NumberedChains,
}
  claim @chains.methods == @loaded.methods
  claim @safe == @accounts.filter(account => @loaded.standing(account) is :safe)
  claim every held: Held {
    @held.has(held)
      == (@loaded.assets.get(held.device) is some(asset)
        and asset.is_usable_device(:after_departures)
        and asset.holder_id == held.holder)
  }

pub fn Footing.new(take loaded: Inventory) -> Footing {
  claim identical(result.loaded, loaded) and result.accounts == loaded.records().accounts

  known = loaded.records()
  reach = known.reach()
  staying = known.held(:after_departures)
  prove every id: Int {
    staying.has(id)
      == (loaded.assets.get(id) is some(asset) and asset.is_usable_device(:after_departures))
  }

  held = staying.map(device => Held { device, holder: loaded.asset(device).holder_id })
  prove every id in staying {
    held.has(Held { device: id, holder: loaded.assets.get(id)?.holder_id })
  }

  safe = known.accounts.filter(account => reach.standing(account) is :safe)
  chains = NumberedChains(known.methods, Set.of(loaded.assets.keys()))
  Footing { loaded, accounts: known.accounts, held, safe, chains }
}

pub fn Footing.cost_of(self, loss: Loss) -> List<Int> {
  claim result == @accounts.filter(account => @loaded.hangs_on(loss, account))

  kept = @held.filter(held => not held.goes_with(loss)).map(held => held.device)
  prove every id, asset in @loaded.assets {
    if asset.is_usable_device(:after_departures) {
      @held.has(Held { device: id, holder: asset.holder_id })
    }
  }

  prove every ids: Set<Int> {
    has_each(ids, kept) == @loaded.remaining_devices_are_in(ids, loss)
  }

  proof filter_twice(@loaded, loss, @accounts, kept)
  @chains.out_of_reach(kept, @safe)
}

proof fn filter_twice(loaded: Inventory, loss: Loss, accounts: [Int], kept: [Int]) {
  require every account: Int {
    loaded.hangs_on(loss, account)
      == (loaded.standing(account) is :safe and not follows(loaded.methods, kept, account))
  }

  claim accounts
      .filter(account => loaded.standing(account) is :safe)
      .filter(account => not follows(loaded.methods, kept, account))
    == accounts.filter(account => loaded.hangs_on(loss, account))

  if not accounts.is_empty() {
    filter_twice(loaded, loss, accounts[..accounts.size - 1], kept)
  }
}

// So only the staying devices and their holders need trying.
pub proof fn Footing.nothing_hangs_on_the_rest(self, loss: Loss) {
  require every held in @held { not held.goes_with(loss) }
  claim every account: Int { not @loaded.hangs_on(loss, account) }

  prove every id, asset in @loaded.assets {
    if asset.is_usable_device(:after_departures) {
      @held.has(Held { device: id, holder: asset.holder_id })
    }
  }
}
