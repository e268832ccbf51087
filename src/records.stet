// What's known about one owner's ways in, and how safe that leaves each account. An owner is a
// client, or the agency itself.
import json { Json }
import ./chains { Chains, Method, follows }

// What a device is worth to the owner.
pub table Custody | works_today: Bool | lasts: Bool {
  with_owner      | true              | true
  with_staff      | true              | true
  returnable      | true              | false  // It's the owner's, but someone who's leaving holds it.
  kept_by_leaver  | true              | false  // Someone who's leaving holds it, and the owner can't ask for it.
  gone            | false             | false  // It's lost, or its holder has left.
}

// Whether the people who are leaving are still there to help.
pub type Horizon = today | after_departures

pub data Device { id: Int, custody: Custody, is_phone: Bool }

pub fn Device.works(self, horizon: Horizon) -> Bool {
  // Other claims call this, so it's judged without the table's columns. What's gone never counts,
  // and what a leaver holds counts only until they go.
  claim result == match @custody {
    :with_owner | :with_staff => true
    :returnable | :kept_by_leaver => horizon is :today
    :gone => false
  }

  match horizon {
    :today => @custody.works_today
    :after_departures => @custody.lasts
  }
}

// `accounts` has only the owner's own. A client's `devices` and `methods` include the agency's,
// since a chain may pass through the agency's accounts.
pub data Records { devices: List<Device>, accounts: List<Int>, methods: List<Method> }

// No other device has this one's id, and nor does any account. The database sees to that.
pub spec fn Records.is_only_a_device(self, device: Device) -> Bool {
  (every other in @devices { other.id != device.id or other == device })
    and not chains.has_method(@methods, device.id)
    and not @accounts.has(device.id)
}

spec fn Device.counts_as(self, other: Device) -> Bool {
  @id == other.id and every horizon: Horizon { @works(horizon) == other.works(horizon) }
}

// Whether these are a client's records, and those are the agency's at the same moment. The client
// has each of the agency's devices and methods, and none of those methods is for their own
// accounts.
pub spec fn Records.includes(self, agency: Records) -> Bool {
  (every theirs in agency.devices {
    any device in @devices { theirs.counts_as(device) }
  })
    and (every method in agency.methods {
      @methods.has(method) and not @accounts.has(method.account)
    })
}

// These have the same methods as `other`, and no device that works here and not there.
pub spec fn Records.is_no_better_than(self, other: Records) -> Bool {
  @methods == other.methods and every device in @devices {
    any theirs in other.devices {
      theirs.id == device.id and every horizon: Horizon {
        if device.works(horizon) { theirs.works(horizon) }
      }
    }
  }
}

pub fn Records.held(self, horizon: Horizon) -> List<Int> {
  claim every id: Int {
    result.has(id) == any device in @devices { device.id == id and device.works(horizon) }
  }

  @devices.filter(device => device.works(horizon)).map(device => device.id)
}

// An account that's at risk can be regained today, but not once the leavers have gone.
pub type Standing = safe | at_risk | locked_out
pub Standing is Json

// Everything that the owner can regain.
pub type Reach { pub readonly today: Set<Int>, pub readonly after_departures: Set<Int> }

pub fn Records.reach(self) -> Reach {
  claim every account: Int {
    (result.standing(account) is :safe) == follows(@methods, @held(:after_departures), account)
  }

  claim every account: Int {
    (result.standing(account) is :locked_out) == not follows(@methods, @held(:today), account)
  }

  // No chain leads back to a device that's lost or a leaver's.
  claim every device in @devices {
    if @is_only_a_device(device) and not device.works(:after_departures) {
      not follows(@methods, @held(:after_departures), device.id)
    }
  }

  // A device that lasts also works today, so no account is both safe and locked out.
  prove every device in @held(:after_departures) { @held(:today).has(device) }

  links = Chains(@methods)
  Reach {
    today: links.regainable(@held(:today)),
    after_departures: links.regainable(@held(:after_departures)),
  }
}

pub fn Reach.standing(self, account: Int) -> Standing {
  if @after_departures.has(account) { return :safe }
  if @today.has(account) { :at_risk } else { :locked_out }
}

// Whether the owner would lose anything without this method, either today or after the departures.
pub fn Records.is_last_way(self, method_id: Int) -> Bool {
  claim result == any horizon: Horizon {
    any asset: Int {
      follows(@methods, @held(horizon), asset)
        and not follows(@methods.filter(method => method.id != method_id), @held(horizon), asset)
    }
  }

  before = @reach()
  after = @without(method_id).reach()
  not (after.today.has_all(before.today)
    and after.after_departures.has_all(before.after_departures))
}

// Whether the account that this method recovers would be safe without it.
pub fn Records.is_safe_without(self, method_id: Int) -> Bool {
  spec rest = @methods.filter(method => method.id != method_id)
  claim result == every method in @methods {
    method.id != method_id or follows(rest, @held(:after_departures), method.account)
  }

  after = @without(method_id).reach()
  @methods.all(method => method.id != method_id or after.standing(method.account) is :safe)
}

// If a method's own account doesn't need it, then nor does anything further down the chain.
pub proof fn Records.safe_without_is_no_last_way(self, method_id: Int) {
  claim if @is_safe_without(method_id) {
    if @is_last_way(method_id) returns is_last { not is_last }
  }

  if @is_safe_without(method_id) {
    spec rest = @methods.filter(method => method.id != method_id)
    spec after = @without(method_id).reach()
    prove every asset: Int {
      after.after_departures.has(asset) == follows(rest, @held(:after_departures), asset)
    }

    prove every asset: Int {
      after.today.has(asset) == follows(rest, @held(:today), asset)
    }

    prove chains.is_closed(rest, after.after_departures)
      and chains.has_each(after.after_departures, @held(:after_departures))
    prove chains.is_closed(rest, after.today) and chains.has_each(after.today, @held(:today))
    prove after.today.has_all(after.after_departures)
    prove chains.is_closed(@methods, after.after_departures)
      and chains.is_closed(@methods, after.today)
  }
}

fn Records.without(self, method_id: Int) -> Records {
  Records { ..self, methods: @methods.filter(method => method.id != method_id) }
}

// ## The agency's methods, as a client sees them

// `own` has all that the client adds to the agency's records, and the agency needs none of it.
spec fn Records.adds_only(self, own: Set<Int>, agency: Records) -> Bool {
  (every method in @methods { agency.methods.has(method) or own.has(method.account) })
    and (every method in agency.methods {
      not own.has(method.first) and not own.has(method.second else method.first)
    })
    and every device in @devices {
      own.has(device.id) or any theirs in agency.devices { theirs.counts_as(device) }
    }
}

// If the agency can spare one of its methods, so can each client, and only the agency needs asking.
pub proof fn what_the_agency_can_spare_its_clients_can(
  agency: Records,
  client: Records,
  own: Set<Int>,
  method: Method,
) {
  require client.includes(agency), client.adds_only(own, agency), agency.methods.has(method)
  require every other in client.methods { other.id != method.id or other == method }
  require not agency.is_last_way(method.id)

  // This only says that there's room for the sets that the proof uses.
  require agency.reach().today.union(own) returns _
  require agency.reach().after_departures.union(own) returns _

  claim if client.is_last_way(method.id) returns is_last { not is_last }

  spec reach = agency.reach()
  spec remaining = client.without(method.id).reach()
  stays_closed(agency, client, own, method, :today, reach.today.union(own), remaining.today)
  stays_closed(
    agency,
    client,
    own,
    method,
    :after_departures,
    reach.after_departures.union(own),
    remaining.after_departures,
  )
}

// `bound` is the most that the client could have, and `remaining` is what they have without the
// method.
proof fn stays_closed(
  agency: Records,
  client: Records,
  own: Set<Int>,
  method: Method,
  horizon: Horizon,
  bound: Set<Int>,
  remaining: Set<Int>,
) {
  spec shared = agency.methods.filter(other => other.id != method.id)
  spec rest = client.methods.filter(other => other.id != method.id)

  require client.includes(agency), client.adds_only(own, agency), agency.methods.has(method)
  require every other in client.methods { other.id != method.id or other == method }
  require every asset: Int {
    bound.has(asset) == (own.has(asset) or follows(agency.methods, agency.held(horizon), asset))
      and remaining.has(asset) == follows(rest, client.held(horizon), asset)
      and (if follows(agency.methods, agency.held(horizon), asset) {
        follows(shared, agency.held(horizon), asset)
      })
  }

  claim chains.has_each(remaining, client.held(horizon))
    and chains.is_closed(client.methods, remaining)

  prove chains.has_each(bound, client.held(horizon))
  prove chains.is_closed(rest, bound)
  prove chains.is_closed(rest, remaining) and chains.has_each(remaining, client.held(horizon))
  prove chains.has_each(remaining, agency.held(horizon)) and chains.is_closed(shared, remaining)
}
