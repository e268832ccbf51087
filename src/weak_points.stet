// Finds each person and device whose loss alone would cost an owner an account that's safe now.
import json { Json }
import server/db
import server/http
import server/verbs { Verbs }
import ./access { Credential, Manager }
import ./assets { Owner }
import ./handover_lists { Account, named }
import ./inventory { Inventory }
import ./numbered_chains { NumberedChains }
import ./rehearsals { Asked, Supposition }

const max_accounts_shown = 20

pub fn add_routes(edit router: http.Router<Credential>) {
  // With a time limit of their own, many of these can compute at once.
  router.with(http.Options { time_limit: 30s }, group => {
    group.read("GET /clients/:id/weak-points", show_for_client)
    group.read("GET /agency/weak-points", show_for_agency)
  })
}

type DeviceOwner = agency | client

// Only a device has an `owner`.
data WeakPoint { id: Int, name: Text, owner: DeviceOwner?, count: Int, accounts: List<Account> }

data WeakPoints is Json {
  people: List<WeakPoint>,
  devices: List<WeakPoint>,
  supposing: Supposition? = none,
}

fn show_for_client(
  manager: Manager,
  id: Int,
  asked: Asked,
  request: http.Request,
) -> http.Response {
  show(manager, id, asked, request)
}

fn show_for_agency(manager: Manager, asked: Asked, request: http.Request) -> http.Response {
  show(manager, none, asked, request)
}

// At the quotas the search can take over a second, and the reply can be 70 MB. So both wait until
// the transaction has ended, since Postgres would cancel one that's left idle.
fn show(manager: Manager, client_id: Int?, asked: Asked, request: http.Request) -> http.Response {
  (loaded, supposed) = db.snapshot(tx => {
    manager.check_again(edit tx)
    owner: Owner = if client_id is some(id) {
      assets.client(manager.member, edit tx, id)
    } else {
      :agency
    }

    supposed = asked.checked(manager.member, edit tx, request)
    (inventory.load(manager.member, edit tx, owner).supposing(supposed), supposed)
  })

  http.json(200, request.compute(() => json.encode(WeakPoints {
    ..find(loaded),
    supposing: supposed.shown(),
  })))
}

// A person's departure takes all that they hold.
type Loss = person(Int) | device(Int)

data Held { device: Int, holder: Int? }

fn Held.goes_with(self, loss: Loss) -> Bool {
  match loss {
    :person(id) => @holder == some(id)
    :device(id) => @device == id
  }
}

// The devices that are staying, and the owner's accounts that those make safe.
type Footing { held: List<Held>, safe: List<Int>, chains: NumberedChains }

fn Footing.new(loaded: Inventory) -> Footing {
  known = loaded.records()
  reach = known.reach()
  Footing {
    held: known.held(:after_departures)
      .map(device => Held { device, holder: loaded.asset(device).holder_id }),
    safe: known.accounts.filter(account => reach.standing(account) is :safe),
    chains: NumberedChains(known.methods, loaded.ids()),
  }
}

// The accounts that are safe now, and wouldn't be after this loss.
fn Footing.cost_of(self, loss: Loss) -> List<Int> {
  kept = @held.filter(held => not held.goes_with(loss)).map(held => held.device)
  @chains.out_of_reach(kept, @safe)
}

fn find(loaded: Inventory) -> WeakPoints {
  footing = Footing(loaded)
  var people = List<WeakPoint>(), devices = List<WeakPoint>(), tried = Set<Int>()
  for held in footing.held {
    row = loaded.asset(held.device)
    owner: DeviceOwner = if row.client_id is none { :agency } else { :client }
    add(edit devices, held.device, row.name, owner, footing.cost_of(:device(held.device)), loaded)
    if held.holder is some(id) and id != access.admin_id and tried.add(id) {
      name = row.holder_name else panic("a holder has a name")
      add(edit people, id, name, none, footing.cost_of(:person(id)), loaded)
    }
  }

  WeakPoints { people: worst_first(people), devices: worst_first(devices) }
}

fn add(
  edit points: List<WeakPoint>,
  id: Int,
  name: Str,
  owner: DeviceOwner?,
  cost: [Int],
  loaded: Inventory,
) {
  if cost.is_empty() { return }
  accounts = cost.first_items(max_accounts_shown).map(account => named(account, loaded))
  points.push(WeakPoint { id, name, owner, count: cost.size, accounts })
}

fn worst_first(take points: List<WeakPoint>) -> List<WeakPoint> {
  points.sort_by(point => (-point.count, point.id))
  points
}
