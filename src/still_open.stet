// Finds what a list leaves open to leavers and finders. A client's list can't remove the agency's
// methods, so they may still get in through an account of the agency's.
part of handover

// Whether `assets` has each device that's lost or that a leaver keeps, and all that they recover by
// the methods which these steps leave.
spec fn bounds_leavers(records: Records, steps: [Step], assets: Set<Int>) -> Bool {
  (every device in records.devices {
    if device.custody is :kept_by_leaver | :gone { assets.has(device.id) }
  })
    and every method in records.methods {
      if method.works_with(assets) and not steps.has(:remove_method(method)) {
        assets.has(method.account)
      }
    }
}

pub spec fn is_still_open(records: Records, steps: [Step], asset: Int) -> Bool {
  opaque
  every assets: Set<Int> {
    if bounds_leavers(records, steps, assets) { assets.has(asset) }
  }
}

// Returns all that can be recovered, once these steps are done, from just the devices that are lost
// or that leavers keep. A list's new methods are no help, since they need the owner's phone.
//
// The list cuts each of those devices off from the owner's accounts. So only the agency's can still
// open one of a client's, and none can open one of the agency's.
pub fn still_open(records: Records, steps: [Step]) -> Set<Int> {
  claim bounds_leavers(records, steps, result)
  claim every asset: Int { result.has(asset) == is_still_open(records, steps, asset) }

  var removed = Set<Method>()
  for at, step in steps {
    invariant every method: Method {
      removed.has(method) == steps[..at].has(:remove_method(method))
    }

    if step is :remove_method(method) { _ = removed.add(method) }
  }

  remaining = records.methods.filter(method => not removed.has(method))
  start = records.devices
    .filter(device => device.custody is :kept_by_leaver | :gone)
    .map(device => device.id)
  prove every assets: Set<Int> {
    bounds_leavers(records, steps, assets)
      == (has_each(assets, start) and is_closed(remaining, assets))
  }

  Chains(remaining).regainable(start)
}
