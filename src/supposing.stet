// Changes an inventory as a rehearsal supposes, and proves that this never improves it.
part of inventory

// Returns the inventory that would be loaded if these things had been recorded.
pub fn Inventory.supposing(take self, supposed: Supposition) -> Inventory {
  claim result.is_after(supposed, old self)

  for _, edit asset in @assets { asset.suppose(supposed) }
  self
}

fn Asset.suppose(edit self, supposed: Supposition) {
  claim @is_after(supposed, old self)

  if supposed.lost.has(@id) { @is_lost = true }
  holder = @holder_id else return
  if supposed.leaving.has(holder) and @holder_status == some(:active) { @holder_status = :leaving }
  if supposed.left.has(holder) { @holder_status = :left }
}

// Only a device's loss and its holder's status have changed, and nobody who has left is back.
spec fn Asset.is_after(self, events: Supposition, before: Asset) -> Bool {
  has_left =
    before.holder_status == some(:left) or before.holder_id is some(id) and events.left.has(id)
  gives_notice = before.holder_status == some(:active)
    and before.holder_id is some(id)
    and events.leaving.has(id)
  self == Asset {
    ..before,
    is_lost: before.is_lost or events.lost.has(before.id),
    holder_status: if has_left {
      some(:left)
    } else if gives_notice {
      some(:leaving)
    } else {
      before.holder_status
    },
  }
}

spec fn Inventory.is_after(self, events: Supposition, before: Inventory) -> Bool {
  @owner == before.owner and @methods == before.methods and every id: Int {
    if before.assets.get(id) is some(row) {
      @assets.get(id) is some(asset) and asset.is_after(events, row)
    } else {
      not @assets.has(id)
    }
  }
}

// A rehearsal counts on no more than is really there, whether all, some or none of it has happened.
pub proof fn supposing_improves_nothing(
  recorded: Inventory,
  supposed: Supposition,
  happened: Supposition,
) {
  require supposed.leaving.has_all(happened.leaving),
    supposed.left.has_all(happened.left),
    supposed.lost.has_all(happened.lost)

  spec rehearsed = recorded.supposing(supposed)
  spec real = recorded.supposing(happened)
  claim rehearsed.records().is_no_better_than(recorded.records())
  claim rehearsed.records().is_no_better_than(real.records())

  worse_rows_give_worse_records(rehearsed, recorded)
  worse_rows_give_worse_records(rehearsed, real)
}

proof fn worse_rows_give_worse_records(worse: Inventory, better: Inventory) {
  require worse.methods == better.methods
  require every id, asset in worse.assets {
    better.assets.get(id) is some(row)
      and row.is_account == asset.is_account
      and every horizon: Horizon {
        if asset.is_usable_device(horizon) { row.is_usable_device(horizon) }
      }
  }

  claim worse.records().is_no_better_than(better.records())

  better.every_device_is_recorded(better.records())
}
