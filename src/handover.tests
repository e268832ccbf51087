import ./records { Custody, Device }

fn phone(id: Int, custody: Custody) -> Device { Device { id, custody, is_phone: true } }

fn by(account: Int, first: Int, second: Int? = none) -> Method {
  Method { id: 0, account, first, second }
}

test "the mailbox gets the client's phone before it loses the leaver's, and that saves the rest" {
  records = Records {
    devices: [phone(1, :kept_by_leaver), phone(2, :with_owner)],
    accounts: [10, 11, 12],
    methods: [by(10, 11), by(11, 12), by(12, 1)],
  }

  expect plan(records) == [:add_method(12, 2), :remove_method(by(12, 1))]
}

test "the client's own device is handed over, and its methods stay" {
  records = Records { devices: [phone(1, :returnable)], accounts: [10], methods: [by(10, 1)] }
  expect plan(records) == [:hand_over(1)]
}

test "a client gets a phone if they have none, but only if it's needed" {
  devices: List<Device> = [
    Device { id: 1, custody: :with_owner, is_phone: false },
    phone(2, :with_staff),
  ]
  expect plan(Records { devices, accounts: [10], methods: [by(10, 2)] }).is_empty()
  expect plan(Records { devices, accounts: [10], methods: [] })
    == [:get_phone, :reclaim(10, new_phone)]
}

test "one reclaim opens a whole ring, and what's behind it" {
  records = Records {
    devices: [phone(1, :with_owner)],
    accounts: [10, 11, 12],
    methods: [by(10, 11), by(11, 12), by(12, 11)],
  }

  expect plan(records) == [:reclaim(11, 1)]
}

test "a method that needs a lost phone makes no ring, so one reclaim still opens what's behind" {
  records = Records {
    devices: [phone(1, :with_owner), phone(2, :gone)],
    accounts: [10, 11],
    methods: [by(10, 11), by(11, 10, 2)],
  }

  expect plan(records) == [:reclaim(11, 1), :remove_method(by(11, 10, 2))]
}

test "an account that can be entered today doesn't wait on a reclaim" {
  records = Records {
    devices: [phone(1, :with_owner), phone(2, :kept_by_leaver), phone(3, :gone)],
    accounts: [10, 11],
    methods: [by(10, 3), by(11, 10), by(11, 2)],
  }

  expect plan(records)
    == [:add_method(11, 1), :remove_method(by(11, 2)), :reclaim(10, 1), :remove_method(by(10, 3))]
}

test "a provider isn't asked for an account that an earlier reclaim lets the leaver enter" {
  records = Records {
    devices: [phone(1, :with_owner), phone(2, :kept_by_leaver)],
    accounts: [10, 11],
    methods: [by(10, 11, 2)],
  }

  expect plan(records) == [:reclaim(11, 1), :add_method(10, 1), :remove_method(by(10, 11, 2))]
}

// ## Following generated lists, in a model that calls none of the code

type World { staying: List<Int>, leavers_devices: List<Int>, methods: List<Method> }

// Searches backward, and never lets an asset help to recover itself.
fn World.can_regain(self, asset: Int, with_leavers: Bool, trail: [Int] = []) -> Bool {
  if @staying.has(asset) or with_leavers and @leavers_devices.has(asset) { return true }
  if trail.has(asset) { return false }
  deeper = trail + [asset]
  @methods.any(method => {
    method.account == asset
      and @can_regain(method.first, with_leavers, deeper)
      and (if method.second is some(second) {
        @can_regain(second, with_leavers, deeper)
      } else {
        true
      })
  })
}

// Takes a step, which has to be both possible and needed.
fn World.follow(edit self, step: Step) {
  match step {
    :get_phone => @staying.push(new_phone)
    :hand_over(device) => {
      expect @leavers_devices.has(device)
      @staying.push(device)
    }
    :add_method(account, device) | :reclaim(account, device) => {
      expect @staying.has(device) and not @can_regain(account, false)
      expect @can_regain(account, true) == (step is :add_method(_, _))
      @methods.push(by(account, device))
    }
    :remove_method(method) => {
      expect @can_regain(method.account, false) and @methods.has(method)
      @methods.retain(other => other != method)
    }
  }
}

// 1 to 4 are devices, 5 to 8 are the client's accounts, and 9 is the agency's.
type AnyAsset = Int where 1 <= it <= 9
type AnyAccount = Int where 5 <= it <= 9

type Held = [(Custody, Bool); 4]
type Links = [(AnyAccount, AnyAsset, AnyAsset?)?; 12]

fn records_of(held: Held, links: Links) -> Records {
  devices =
    List.filled_by(4, at => Device { id: at + 1, custody: held[at].0, is_phone: held[at].1 })
  var methods = List<Method>()
  for id, link in links {
    (account, first, second) = link else continue
    methods.push(Method { id, account, first, second })
  }

  // The service doesn't let a client's asset recover the agency's account (rule 6 in NOTES.md).
  clients_own: List<Int> = devices
      .filter(device => device.custody is :with_owner | :returnable)
      .map(device => device.id)
    + [5, 6, 7, 8]
  methods.retain(
    method => method.account != 9 or not method.needs().any(need => clients_own.has(need))
  )

  Records { devices, accounts: [5, 6, 7, 8], methods }
}

fn World.of(records: Records) -> World {
  var world = World { staying: [], leavers_devices: [], methods: records.methods }
  for device in records.devices {
    if device.custody is :with_owner | :with_staff { world.staying.push(device.id) }
    if device.custody is :returnable | :kept_by_leaver { world.leavers_devices.push(device.id) }
  }

  world
}

test "a list can be followed, loses nothing on the way, and leaves every account safe" (
  held: Held,
  links: Links,
) {
  records = records_of(held, links)
  var world = World.of(records)
  for step in plan(records) {
    before = copy world
    world.follow(step)
    for account in 5..=9 {
      for with_leavers in [true, false] {
        expect world.can_regain(account, with_leavers)
          or not before.can_regain(account, with_leavers)
      }
    }
  }

  for account in 5..=8 { expect world.can_regain(account, false) }
  for method in world.methods {
    expect method.account == 9 or method.needs().all(need => world.can_regain(need, false))
  }
}

// Whether a chain of methods that could all work leads from `source` to `account`.
fn World.helps(self, source: Int, account: Int, trail: [Int] = []) -> Bool {
  not trail.has(account) and @methods.any(method => {
    method.account == account
      and method.needs().all(need => @can_regain(need, true))
      and method.needs().any(need => need == source or @helps(source, need, trail + [account]))
  })
}

test "outside a ring, no provider is asked for an account that the other steps would open" (
  held: Held,
  links: Links,
) {
  records = records_of(held, links)
  steps = plan(records).filter(step => step is not :remove_method(_))
  var finished = World.of(records)
  for step in steps { finished.follow(step) }

  for step in steps {
    :reclaim(account, phone) = step else continue
    others = finished.methods.filter(method => method != by(account, phone))
    without = World { ..finished, methods: others }
    expect not without.can_regain(account, true) or finished.helps(account, account)
  }
}
