// Finds each person and device whose loss alone would cost an owner an account that's safe now.
import format { Flat }
import json { Json }
import server/db
import server/http
import server/verbs { Verbs }
import ./access { Credential, Manager }
import ./api { NamedAccount }
import ./inventory { Footing, Inventory, Loss }
import ./owners { Owner }
import ./rehearsals { Asked, Supposition }

const max_accounts_shown = 20

pub fn add_routes(edit router: http.Router<Credential>) {
  // With a time limit of their own, many of these can compute at once.
  router.with(http.Options { time_limit: 30s }, group => {
    group.read("GET /clients/:id/weak-points", show_for_client)
    group.read("GET /agency/weak-points", show_for_agency)
  })
}

type DeviceOwner = agency | client

// The safe accounts that a loss would take.
data Cost { count: Int, accounts: List<NamedAccount> }

data WeakPerson { id: Int, name: Text, cost: Flat<Cost> }
data WeakDevice { id: Int, name: Text, owner: DeviceOwner, cost: Flat<Cost> }

data WeakPoints is Json {
  people: List<WeakPerson>,
  devices: List<WeakDevice>,
  supposing: Supposition? = none,
}

fn show_for_client(
  manager: Manager,
  id: Int,
  asked: Asked,
  request: http.Request,
) -> http.Response {
  show(manager, :client(id), asked, request)
}

fn show_for_agency(manager: Manager, asked: Asked, request: http.Request) -> http.Response {
  show(manager, :agency, asked, request)
}

// At the quotas the search can take over a second, and the reply can be 70 MB. So both wait until
// the transaction has ended, since Postgres would cancel one that sat idle.
fn show(manager: Manager, owner: Owner, asked: Asked, request: http.Request) -> http.Response {
  claim before inventory.load { Manager.check_again returned _ }

  (loaded, supposed) = db.snapshot(tx => {
    manager.check_again(edit tx)
    owner.check_exists(manager.member, edit tx)
    supposed = asked.checked(manager.member, edit tx, request)
    (inventory.load(manager.member, edit tx, owner).supposing(supposed), supposed)
  })

  http.json(200, request.compute(() => json.encode(WeakPoints {
    ..find(loaded),
    supposing: supposed.shown(),
  })))
}

// ## What the claims mean

// It counts all of `own` that hang on the loss, which isn't none, and has the first 20.
spec fn Cost.is_exact(self, loss: Loss, loaded: Inventory, own: [Int]) -> Bool {
  opaque
  hanging = own.filter(account => loaded.hangs_on(loss, account))
  @count == hanging.size
    and @count > 0
    and @accounts.size == min(@count, 20)
    and every at, account in @accounts { account.id == hanging[at] }
}

spec fn costs_nothing(loss: Loss, loaded: Inventory, own: [Int]) -> Bool {
  every account in own { not loaded.hangs_on(loss, account) }
}

// The person is listed if any of `own` hangs on them.
spec fn covers_person(people: [WeakPerson], id: Int, loaded: Inventory, own: [Int]) -> Bool {
  (any person in people { person.id == id }) or costs_nothing(:person(id), loaded, own)
}

spec fn covers_device(devices: [WeakDevice], id: Int, loaded: Inventory, own: [Int]) -> Bool {
  (any device in devices { device.id == id }) or costs_nothing(:device(id), loaded, own)
}

// ## Finding them

fn find(loaded: Inventory) -> WeakPoints {
  spec own = loaded.records().accounts
  claim every person in result.people {
    person.id != access.admin_id and person.cost.value.is_exact(:person(person.id), loaded, own)
  }

  claim every device in result.devices {
    device.cost.value.is_exact(:device(device.id), loaded, own)
  }

  claim every id: Int {
    id == access.admin_id or covers_person(result.people, id, loaded, own)
  }

  claim every id: Int { covers_device(result.devices, id, loaded, own) }

  footing = Footing(loaded)
  var people = weak_people(footing), devices = weak_devices(footing)
  people.sort_by(person => person.cost.value.rank(person.id))
  devices.sort_by(device => device.cost.value.rank(device.id))
  WeakPoints { people, devices }
}

// The worst comes first, and a tie goes to the lower id.
fn Cost.rank(self, id: Int) -> (Int, Int) { (-@count, id) }

fn weak_people(footing: Footing) -> List<WeakPerson> {
  claim every person in result {
    person.id != access.admin_id
      and person.cost.value.is_exact(:person(person.id), footing.loaded, footing.accounts)
  }

  claim every id: Int {
    id == access.admin_id or covers_person(result, id, footing.loaded, footing.accounts)
  }

  var people = List<WeakPerson>(), tried = Set<Int>()
  for at, held in footing.held {
    invariant every id in tried { covers_person(people, id, footing.loaded, footing.accounts) }
    invariant every done in footing.held[..at] {
      if done.holder is some(id) { id == access.admin_id or tried.has(id) }
    }

    if held.holder is some(id) and id != access.admin_id and tried.add(id) {
      cost = Cost.of(:person(id), footing) else continue
      name = footing.loaded.asset(held.device).holder_name else panic("a holder has a name")
      people.push(WeakPerson { id, name, cost: Flat(cost) })
    }
  }

  prove every id: Int {
    if id != access.admin_id and not tried.has(id) {
      covers_person(people, id, footing.loaded, footing.accounts)
    }
  } by {
    footing.nothing_hangs_on_the_rest(:person(id))
  }

  people
}

fn weak_devices(footing: Footing) -> List<WeakDevice> {
  claim every device in result {
    device.cost.value.is_exact(:device(device.id), footing.loaded, footing.accounts)
  }

  claim every id: Int { covers_device(result, id, footing.loaded, footing.accounts) }

  var devices = List<WeakDevice>()
  for at, held in footing.held {
    invariant every done in footing.held[..at] {
      covers_device(devices, done.device, footing.loaded, footing.accounts)
    }

    cost = Cost.of(:device(held.device), footing) else continue
    row = footing.loaded.asset(held.device)
    owner: DeviceOwner = if row.client_id is none { :agency } else { :client }
    devices.push(WeakDevice { id: held.device, name: row.name, owner, cost: Flat(cost) })
  }

  prove every id: Int {
    if (every held in footing.held { held.device != id }) {
      covers_device(devices, id, footing.loaded, footing.accounts)
    }
  } by {
    footing.nothing_hangs_on_the_rest(:device(id))
  }

  devices
}

// Returns none if nothing hangs on the loss.
fn Cost.of(loss: Loss, footing: Footing) -> Cost? {
  claim if result is some(cost) {
    cost.is_exact(loss, footing.loaded, footing.accounts)
  } else {
    costs_nothing(loss, footing.loaded, footing.accounts)
  }

  hanging = footing.cost_of(loss)
  if hanging.is_empty() { return none }
  accounts = hanging.first_items(max_accounts_shown).map(account => footing.loaded.named(account))
  Cost { count: hanging.size, accounts }
}
