// Finds each person and device whose loss alone would cost an owner an account that's safe now.
import json { Json }
import server/db
import server/http
import server/verbs { Verbs }
import ./access { Credential, Manager }
import ./api { NamedAccount }
import ./inventory { Footing, Inventory, Loss }
import ./owners { Owner }
import ./rehearsals { Asked, Supposition }

const max_accounts_shown = 20

pub fn add_routes(edit router: http.Router<Credential>) {
  // With a time limit of their own, many of these can compute at once.
  router.with(http.Options { time_limit: 30s }, group => {
    group.read("GET /clients/:id/weak-points", show_for_client)
    group.read("GET /agency/weak-points", show_for_agency)
  })
}

type DeviceOwner = agency | client

// Only a device has an `owner`.
data WeakPoint {
  id: Int,
  name: Text,
  owner: DeviceOwner?,
  count: Int,
  accounts: List<NamedAccount>,
}

data WeakPoints is Json {
  people: List<WeakPoint>,
  devices: List<WeakPoint>,
  supposing: Supposition? = none,
}

fn show_for_client(
  manager: Manager,
  id: Int,
  asked: Asked,
  request: http.Request,
) -> http.Response {
  show(manager, :client(id), asked, request)
}

fn show_for_agency(manager: Manager, asked: Asked, request: http.Request) -> http.Response {
  show(manager, :agency, asked, request)
}

// At the quotas the search can take over a second, and the reply can be 70 MB. So both wait until
// the transaction has ended, since Postgres would cancel one that's left idle.
fn show(manager: Manager, owner: Owner, asked: Asked, request: http.Request) -> http.Response {
  claim before inventory.load { Manager.check_again returned _ }

  (loaded, supposed) = db.snapshot(tx => {
    manager.check_again(edit tx)
    owner.check_exists(manager.member, edit tx)
    supposed = asked.checked(manager.member, edit tx, request)
    (inventory.load(manager.member, edit tx, owner).supposing(supposed), supposed)
  })

  http.json(200, request.compute(() => json.encode(WeakPoints {
    ..find(loaded),
    supposing: supposed.shown(),
  })))
}

// ## What the claims mean

spec fn WeakPoint.loss(self) -> Loss {
  if @owner is none { :person(@id) } else { :device(@id) }
}

// It counts all of `own` that hang on it, which isn't none, and has the first 20.
spec fn WeakPoint.is_exact(self, loaded: Inventory, own: [Int]) -> Bool {
  opaque
  hanging = own.filter(account => loaded.hangs_on(@loss(), account))
  @count == hanging.size
    and @count > 0
    and @accounts.size == min(@count, 20)
    and every at, account in @accounts { account.id == hanging[at] }
}

// The loss is listed if any of `own` hangs on it.
spec fn covers(points: [WeakPoint], loss: Loss, loaded: Inventory, own: [Int]) -> Bool {
  (any point in points { point.loss() == loss })
    or every account in own { not loaded.hangs_on(loss, account) }
}

// ## Finding them

fn find(loaded: Inventory) -> WeakPoints {
  spec own = loaded.records().accounts
  claim every point in result.people {
    point.owner is none and point.id != access.admin_id and point.is_exact(loaded, own)
  }

  claim every point in result.devices { point.owner is not none and point.is_exact(loaded, own) }
  claim every id: Int {
    id == access.admin_id or covers(result.people, :person(id), loaded, own)
  }

  claim every id: Int { covers(result.devices, :device(id), loaded, own) }

  footing = Footing(loaded)
  WeakPoints {
    people: worst_first(weak_people(footing)),
    devices: worst_first(weak_devices(footing)),
  }
}

fn weak_people(footing: Footing) -> List<WeakPoint> {
  claim every point in result {
    point.owner is none
      and point.id != access.admin_id
      and point.is_exact(footing.loaded, footing.accounts)
  }

  claim every id: Int {
    id == access.admin_id or covers(result, :person(id), footing.loaded, footing.accounts)
  }

  var points = List<WeakPoint>(), tried = Set<Int>()
  for at, held in footing.held {
    invariant every id in tried {
      covers(points, :person(id), footing.loaded, footing.accounts)
    }

    invariant every done in footing.held[..at] {
      if done.holder is some(id) { id == access.admin_id or tried.has(id) }
    }

    if held.holder is some(id) and id != access.admin_id and tried.add(id) {
      name = footing.loaded.asset(held.device).holder_name else panic("a holder has a name")
      if weak_point(footing, id, name, none) is some(point) { points.push(point) }
    }
  }

  prove every id: Int {
    if id != access.admin_id and not tried.has(id) {
      covers(points, :person(id), footing.loaded, footing.accounts)
    }
  } by {
    footing.nothing_hangs_on_the_rest(:person(id))
  }

  points
}

fn weak_devices(footing: Footing) -> List<WeakPoint> {
  claim every point in result {
    point.owner is not none and point.is_exact(footing.loaded, footing.accounts)
  }

  claim every id: Int {
    covers(result, :device(id), footing.loaded, footing.accounts)
  }

  var points = List<WeakPoint>()
  for at, held in footing.held {
    invariant every done in footing.held[..at] {
      covers(points, :device(done.device), footing.loaded, footing.accounts)
    }

    row = footing.loaded.asset(held.device)
    owner: DeviceOwner = if row.client_id is none { :agency } else { :client }
    if weak_point(footing, held.device, row.name, owner) is some(point) { points.push(point) }
  }

  prove every id: Int {
    if (every held in footing.held { held.device != id }) {
      covers(points, :device(id), footing.loaded, footing.accounts)
    }
  } by {
    footing.nothing_hangs_on_the_rest(:device(id))
  }

  points
}

// It's a person if it has no owner. Returns none if nothing hangs on it.
fn weak_point(footing: Footing, id: Int, name: Str, owner: DeviceOwner?) -> WeakPoint? {
  claim if result is some(point) {
    point.id == id and point.owner == owner and point.is_exact(footing.loaded, footing.accounts)
  } else {
    covers(
      [],
      if owner is none { :person(id) } else { :device(id) },
      footing.loaded,
      footing.accounts,
    )
  }

  cost = footing.cost_of(if owner is none { :person(id) } else { :device(id) })
  if cost.is_empty() { return none }
  accounts = cost.first_items(max_accounts_shown).map(account => footing.loaded.named(account))
  WeakPoint { id, name, owner, count: cost.size, accounts }
}

fn worst_first(take points: List<WeakPoint>) -> List<WeakPoint> {
  claim every point: WeakPoint { result.has(point) == (old points).has(point) }

  points.sort_by(point => (-point.count, point.id))
  points
}
