// What's known about one owner's ways in, and how safe that leaves each account. An owner is a
// client, or the agency itself.
import json { Json }
import ./chains { Chains, Method, follows }

// What a device is worth to the owner.
pub table Custody | works_today: Bool | lasts: Bool {
  with_owner      | true              | true
  with_staff      | true              | true
  returnable      | true              | false  // It's the owner's, but someone who's leaving holds it.
  leaving         | true              | false  // Someone who's leaving holds it, and the owner can't ask for it.
  gone            | false             | false  // It's lost, or its holder has left.
}

// Whether the people who are leaving are still there to help.
pub type Horizon = today | after_departures

pub data Device { id: Int, custody: Custody, is_phone: Bool }

pub fn Device.works(self, horizon: Horizon) -> Bool {
  // Other claims call this, so it's judged without the table's columns. What's gone never counts,
  // and what a leaver holds counts only until they go.
  claim result == match @custody {
    :with_owner | :with_staff => true
    :returnable | :leaving => horizon is :today
    :gone => false
  }

  match horizon {
    :today => @custody.works_today
    :after_departures => @custody.lasts
  }
}

// `accounts` has only the owner's own. A client's `devices` and `methods` include the agency's,
// since a chain may pass through the agency's accounts.
pub data Records { devices: List<Device>, accounts: List<Int>, methods: List<Method> }

// No other device has this one's id, and nor does any account. The database sees to that.
pub spec fn Records.is_only_a_device(self, device: Device) -> Bool {
  (every other in @devices { other.id != device.id or other == device })
    and not chains.has_method(@methods, device.id)
    and not @accounts.has(device.id)
}

pub fn Records.held(self, horizon: Horizon) -> List<Int> {
  claim every id: Int {
    result.has(id) == any device in @devices { device.id == id and device.works(horizon) }
  }

  @devices.filter(device => device.works(horizon)).map(device => device.id)
}

// An account that's at risk can be regained today, but not once the leavers have gone.
pub type Standing = safe | at_risk | locked_out
pub Standing is Json

// Everything that the owner can regain.
pub type Reach { pub readonly today: Set<Int>, pub readonly after_departures: Set<Int> }

pub fn Records.reach(self) -> Reach {
  claim every account: Int {
    (result.standing(account) is :safe) == follows(@methods, @held(:after_departures), account)
  }

  claim every account: Int {
    (result.standing(account) is :locked_out) == not follows(@methods, @held(:today), account)
  }

  // No chain leads back to a device that's lost or leaving.
  claim every device in @devices {
    if @is_only_a_device(device) and not device.works(:after_departures) {
      not follows(@methods, @held(:after_departures), device.id)
    }
  }

  // A device that lasts also works today, so no account is both safe and locked out.
  prove every device in @held(:after_departures) { @held(:today).has(device) }

  links = Chains(@methods)
  Reach {
    today: links.regainable(@held(:today)),
    after_departures: links.regainable(@held(:after_departures)),
  }
}

pub fn Reach.standing(self, account: Int) -> Standing {
  if @after_departures.has(account) { return :safe }
  if @today.has(account) { :at_risk } else { :locked_out }
}

// Whether the owner would lose anything without this method, either today or after the departures.
pub fn Records.is_last_way(self, method_id: Int) -> Bool {
  claim result == any horizon: Horizon {
    any asset: Int {
      follows(@methods, @held(horizon), asset)
        and not follows(@methods.filter(method => method.id != method_id), @held(horizon), asset)
    }
  }

  before = @reach()
  after = Records { ..self, methods: @methods.filter(method => method.id != method_id) }.reach()
  not (after.today.has_all(before.today)
    and after.after_departures.has_all(before.after_departures))
}
