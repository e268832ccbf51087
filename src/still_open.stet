// Finds what a list leaves open to leavers and finders. A client's list can't remove the agency's
// methods, so they may still get in through an account of the agency's.
part of handover

// Returns all that can be recovered, once these steps are done, from just the devices that are lost
// or that leavers keep. A list's new methods are no help, since they need the owner's phone.
//
// The list cuts each of those devices off from the owner's accounts. So only the agency's can still
// open one of a client's, and none can open one of the agency's.
pub fn left_open(records: Records, steps: [Step]) -> Set<Int> {
  var removed = Set<Method>()
  for step in steps {
    if step is :remove_method(method) { _ = removed.add(method) }
  }

  remaining = records.methods.filter(method => not removed.has(method))
  out_of_hand = records.devices.filter(device => device.custody is :leaving | :gone)
  Chains(remaining).regainable(out_of_hand.map(device => device.id))
}
