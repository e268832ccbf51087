// A plain model of the whole agency, written from SPEC.md and NOTES.md. It calls none of the code,
// and it judges each change by every owner's accounts at once, where the server loads one owner's.
import json { Json }

// The clients are added in this order.
pub table Owner | path: Str {
  agency        | "/agency"
  acme          | "/clients/1"
  bolt          | "/clients/2"
}

pub type Status = active | leaving | left
pub type Kind = phone | security_key | backup_codes | other

// From worst to best.
pub type Standing = locked_out | at_risk | safe
pub Standing is Json

// A device with no `holder` is with its client.
pub data Device {
  id: Int = 0,
  owner: Owner,
  kind: Kind = :phone,
  holder: Int? = none,
  is_personal: Bool = false,
  is_lost: Bool = false,
}

pub data Account { id: Int, owner: Owner }
pub data Way { id: Int, account: Int, needs: List<Int> }

// Staff who aren't in `statuses` are active.
pub data World {
  statuses: Map<Int, Status> = Map(),
  devices: List<Device> = [],
  accounts: List<Account> = [],
  ways: List<Way> = [],
  names: Map<Int, Text> = Map(),
}

pub fn World.owner_of(self, id: Int) -> Owner {
  @accounts.first_where(account => account.id == id)?.owner
    else @devices.first_where(device => device.id == id)?.owner
    else panic("there's no asset {id}")
}

pub fn World.device(self, id: Int) -> Device {
  @devices.first_where(device => device.id == id) else panic("there's no device {id}")
}

// The owner's device or account of exactly this name.
pub fn World.named(self, owner: Owner, name: Str) -> Int? {
  for id, other in @names {
    if other == name and @owner_of(id) == owner { return id }
  }

  none
}

// These are from Unicode's tables. Every other letter in a drawn name is ASCII, or a capital.
table capital_of(letter: Char) -> Str? {
  'ß'        => "SS"
  'ſ'        => "S"
  'ı'        => "I"
  'ﬁ'        => "FI"
  'σ' or 'ς' => "Σ"
  'é'        => "É"
  'ǆ' or 'ǅ' => "Ǆ"
  else       => none
}

fn in_capitals(name: Str) -> Text {
  var capitals = ""
  for letter in name.upper_ascii().chars {
    if capital_of(letter) is some(capital) {
      capitals += capital
    } else {
      capitals.push_char(letter)
    }
  }

  capitals
}

// Whether one of the owner's things, apart from `id`, has a name that clashes with this.
pub fn World.is_taken(self, owner: Owner, name: Str, id: Int? = none) -> Bool {
  @names.any((other, its_name) => {
    some(other) != id and @owner_of(other) == owner and in_capitals(its_name) == in_capitals(name)
  })
}

pub fn World.accounts_of(self, owner: Owner) -> List<Int> {
  @accounts.filter(account => account.owner == owner).map(account => account.id)
}

pub fn World.holder_status(self, device: Device) -> Status {
  @statuses.get(device.holder else return :active) else :active
}

// An account stands as well as its best method, and a method as badly as the worst of its needs.
// Nothing on the `trail` may help to recover itself.
pub fn World.standing(self, id: Int, trail: [Int] = []) -> Standing {
  if @devices.first_where(device => device.id == id) is some(device) {
    status = @holder_status(device)
    if device.is_lost or status is :left { return :locked_out }
    return if status is :leaving { :at_risk } else { :safe }
  }

  if trail.has(id) { return :locked_out }
  var best = Standing.locked_out
  for way in @ways.filter(way => way.account == id) {
    needs = way.needs.map(need => @standing(need, trail + [id]))
    worst = needs.min_by(standing => Int(standing)) else panic("a method needs something")
    if Int(worst) > Int(best) { best = worst }
  }

  best
}

// Whether this can be recovered starting only from the devices in `start`.
pub fn World.opens(self, start: [Int], id: Int, trail: [Int] = []) -> Bool {
  start.has(id)
    or not trail.has(id) and @ways.any(way => {
      way.account == id and way.needs.all(need => @opens(start, need, trail + [id]))
    })
}

pub fn World.lost_and_leavers_devices(self) -> List<Int> {
  @devices
    .filter(device => device.is_lost or @holder_status(device) is not :active)
    .map(device => device.id)
}

pub fn World.is_worse_than(self, before: World) -> Bool {
  @accounts.any(account => Int(@standing(account.id)) < Int(before.standing(account.id)))
}

// The status of a request to add this method. `needs` is in order.
pub fn World.answer_to_link(self, account: Int, needs: [Int]) -> Int {
  allowed = [Owner.agency, @owner_of(account)]
  if needs.has(account) or needs.any(need => not allowed.has(@owner_of(need))) { return 400 }
  if @ways.any(way => way.account == account and way.needs == needs) { 409 } else { 201 }
}

// Whether a client's thing helps to recover an account that isn't theirs.
fn World.mixes_clients(self) -> Bool {
  @ways.any(way => {
    way.needs.any(need => not [Owner.agency, @owner_of(way.account)].has(@owner_of(need)))
  })
}

// A request that adds nothing. A manager sends it, unless it says otherwise.
pub type Change =
  | remove(way: Int)
  | remove_as_assistant(way: Int)
  | write_off(way: Int)
  | set_lost(device: Int, is_lost: Bool)
  | give(device: Int, holder: Int?)
  | set_status(person: Int, status: Status)
  | delete_device(Int)
  | delete_account(Int)
  | rename_device(device: Int, name: Text)
  | rename(account: Int, name: Text)
  | move(account: Int, owner: Owner)

// Returns the status that the request should get.
pub fn World.apply(edit self, change: Change) -> Int {
  match change {
    :remove(id) | :remove_as_assistant(id) | :write_off(id) => {
      account = @ways.first_where(way => way.id == id)?.account else return 404
      after = World { ..self, ways: @ways.filter(way => way.id != id) }
      if change is :remove(_) and after.is_worse_than(self) { return 409 }
      if change is :remove_as_assistant(_) and after.standing(account) is not :safe { return 409 }
      self = after
    }
    :set_lost(id, is_lost) => for edit device in @devices {
      if device.id == id { device.is_lost = is_lost }
    }
    :give(id, holder) => {
      if holder is none and @owner_of(id) is :agency { return 400 }
      for edit device in @devices {
        if device.id == id { device.holder = holder }
      }
    }
    :set_status(person, status) => @statuses[person] = status
    :delete_device(id) | :delete_account(id) => {
      if @ways.any(way => way.needs.has(id)) { return 409 }
      @devices.retain(device => device.id != id)
      @accounts.retain(account => account.id != id)
      @ways.retain(way => way.account != id)
      _ = @names.swap_remove(id)
    }
    :rename_device(id, name) | :rename(id, name) => {
      if @is_taken(@owner_of(id), name, id) { return 409 }
      @names[id] = name
    }
    :move(id, owner) => {
      if not @accounts.any(account => account.id == id) { return 404 }
      if @is_taken(owner, @names[id], id) { return 409 }
      accounts =
        @accounts.map(account => if account.id == id { Account { id, owner } } else { account })
      after = World { ..self, accounts }
      if after.mixes_clients() { return 409 }
      self = after
    }
  }

  204
}

pub data Supposed { leaving: List<Int> = [], left: List<Int> = [], lost: List<Int> = [] }

// What a manager would record if these things happened. Nobody comes back by giving notice.
pub fn World.events(self, supposed: Supposed) -> List<Change> {
  notices =
    supposed.leaving.filter(id => @statuses.get(id) != some(:left) and not supposed.left.has(id))
  notices.map(id => Change.set_status(id, :leaving))
    + supposed.left.map(id => Change.set_status(id, :left))
    + supposed.lost.map(id => Change.set_lost(id, true))
}

pub fn World.after(self, supposed: Supposed) -> World {
  var world = copy self
  for event in @events(supposed) { _ = world.apply(event) }
  world
}

// The owner's accounts that are safe now, and wouldn't be after these events.
pub fn World.cost_of(self, supposed: Supposed, owner: Owner) -> List<Int> {
  later = @after(supposed)
  @accounts_of(owner).filter(id => @standing(id) is :safe and later.standing(id) is not :safe)
}
