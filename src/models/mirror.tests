// Makes each change both on a running server and in the model, and compares what they then say.
import json { Json }
import random
import tasks
import server/scenarios { TestClient }
import ../helpers/requests { with_token }
import ./model { Account, Change, Device, Kind, Owner, Standing, Status, Supposed, Way, World }

const admin = 1
pub const assistants = [2, 3]

pub type Mirror {
  manager: TestClient,
  assistant: TestClient,  // This isn't one of `assistants`, and so never leaves.
  pub readonly world: World = World {},
  names_used: Map<Owner, Int> = Map(),
}

// The server has to be new.
pub fn Mirror.new(take manager: TestClient) -> Mirror {
  for id in assistants {
    expect manager.post("/staff", `{"name":"Assistant","role":"assistant"}`).int_at("id") == id
  }

  for _ in 0..2 {
    expect manager.post("/clients", `{"name":"Client"}`).status() == 201
  }

  token = manager.post("/staff", `{"name":"Staying","role":"assistant"}`).text_at("token")
  Mirror { manager, assistant: with_token("assistant", token) }
}

// ## Changes

fn holder_json(holder: Int?) -> Text {
  if holder is some(id) { "\{\"staff\":{id}}" } else { `"client"` }
}

table owner_json(owner: Owner) -> Str {
  :agency => `"agency"`
  :acme   => `{"client":1}`
  :bolt   => `{"client":2}`
}

// Every owner uses the same names.
fn Mirror.new_name(edit self, owner: Owner) -> Text {
  @names_used.increment(owner)
  "Name {@names_used[owner]}"
}

// Sends a request to add a device or an account. Returns its id, or none if it was rightly refused.
fn Mirror.send_new(edit self, owner: Owner, route: Str, name: Str, body: Str) -> Int? {
  reply = @manager.post("{owner.path}/{route}", body)
  expect (name, reply.status()) == (name, if @world.is_taken(owner, name) { 409 } else { 201 })
  if reply.status() != 201 { return none }
  @world.names[reply.int_at("id")] = name
  reply.int_at("id")
}

fn Mirror.try_add_device(edit self, device: Device, name: Str) -> Int? {
  body = json.object()
    .put("name", name)
    .put("kind", device.kind.name)
    .put("holder", json.decode<json.RawJson>(holder_json(device.holder)))
    .put("is_personal", device.is_personal)
    .put("is_lost", device.is_lost)
  id = try @send_new(device.owner, "devices", name, body.finish())
  @world.devices.push(Device { ..device, id })
  id
}

fn Mirror.try_add_account(edit self, owner: Owner, name: Str) -> Int? {
  id = try @send_new(owner, "accounts", name, json.object().put("name", name).finish())
  @world.accounts.push(Account { id, owner })
  id
}

pub fn Mirror.add_device(edit self, device: Device) -> Int {
  name = @new_name(device.owner)
  @try_add_device(device, name) else panic("a new name is free")
}

pub fn Mirror.add_account(edit self, owner: Owner) -> Int {
  name = @new_name(owner)
  @try_add_account(owner, name) else panic("a new name is free")
}

// Returns the method's id, or none if it was rightly refused.
pub fn Mirror.link(edit self, account: Int, take needs: List<Int>) -> Int? {
  reply = @manager.post("/accounts/{account}/methods", json.object().put("needs", needs).finish())
  expect reply.status() == @world.answer_to_link(account, needs.sorted())
  if reply.status() != 201 { return none }
  @world.ways.push(Way { id: reply.int_at("id"), account, needs: needs.sorted() })
  reply.int_at("id")
}

fn Mirror.send(self, change: Change) -> Int {
  reply = match change {
    :remove(way) => @manager.delete("/methods/{way}")
    :remove_as_assistant(way) => @assistant.delete("/methods/{way}")
    :write_off(way) => @manager.post("/methods/{way}/write-off", "")
    :set_lost(id, is_lost) => @manager.patch("/devices/{id}", "\{\"is_lost\":{is_lost}}")
    :give(id, holder) => @manager.patch("/devices/{id}", "\{\"holder\":{holder_json(holder)}}")
    :set_status(id, status) => @manager.put("/staff/{id}/status", "\{\"status\":\"{status.name}\"}")
    :delete_device(id) => @manager.delete("/devices/{id}")
    :delete_account(id) => @manager.delete("/accounts/{id}")
    :rename_device(id, name) =>
      @manager.patch("/devices/{id}", json.object().put("name", name).finish())
    :rename(id, name) => @manager.patch("/accounts/{id}", json.object().put("name", name).finish())
    :move(id, owner) => @manager.put("/accounts/{id}/owner", "\{\"owner\":{owner_json(owner)}}")
  }

  reply.status()
}

pub fn Mirror.change(edit self, change: Change) -> Int {
  status = @send(change)
  expect (change, status) == (change, @world.apply(change))
  status
}

// Sends three changes at once. Some order of them has to explain all three answers, and what the
// server has afterward.
pub fn Mirror.race(edit self, changes: [Change; 3]) {
  before = copy self
  statuses = simulate(only: [], () => tasks.map_index(3, at => before.send(changes[at])))
  orders = [[0, 1, 2], [0, 2, 1], [1, 0, 2], [1, 2, 0], [2, 0, 1], [2, 1, 0]]
  outcomes = orders.filter_map(order => {
    var world = copy @world
    for at in order {
      if world.apply(changes[at]) != statuses[at] { return none }
    }

    some(world)
  })

  // These changes leave the same world in any order that gives the same answers.
  @world = outcomes.first() else panic("no order of {changes} gives {statuses}")
  @compare()
}

// ## Comparing

data ListedMethod { id: Int, needs: List<Int> }
data ListedAccount { id: Int, name: Text, standing: Standing, methods: List<ListedMethod> }
data Accounts is Json { items: List<ListedAccount> }

data Named { id: Int }
data Step { action: Text, instruction: Text, account_id: Int?, device_id: Int?, method_id: Int? }

data HandoverList is Json {
  at_risk: List<Named>,
  locked_out: List<Named>,
  still_open: List<Named>,
  steps: List<Step>,
}

data Counts { at_risk: Int, locked_out: Int, steps: Int, still_open: Int }
data ClientCounts { counts: Counts }
data Overview is Json { agency: Counts, clients: List<ClientCounts> }

fn Mirror.get<T: Json + Owned>(self, path: Str) -> T { json.decode<T>(@manager.get(path).body) }

fn Mirror.expected_account(self, id: Int) -> ListedAccount {
  ways = @world.ways.filter(way => way.account == id)
  methods = ways.map(way => ListedMethod { id: way.id, needs: way.needs })
  ListedAccount { id, name: @world.names[id], standing: @world.standing(id), methods }
}

// Every owner's standings, their list's accounts and their counts have to be the model's.
pub fn Mirror.compare(self) {
  overview = @get<Overview>("/handovers")
  counts = [overview.agency] + overview.clients.map(client => client.counts)
  for at, owner in Owner.all {
    accounts = @world.accounts_of(owner).map(id => @expected_account(id))
    expect @get<Accounts>("{owner.path}/accounts").items == accounts

    list = @get<HandoverList>("{owner.path}/handover")
    expect list.at_risk == named(accounts, :at_risk)
    expect list.locked_out == named(accounts, :locked_out)
    expect list.still_open == @expected_still_open(owner, list.steps)
    if list.steps.is_empty() and list.still_open.is_empty() {
      expect not accounts.any(
        account => @world.opens(@world.lost_and_leavers_devices(), account.id)
      )
    }

    for step in list.steps {
      expect @read(step.instruction, owner) == @named_by(step)
      expect (step, step.instruction.ends_with(pairing_advice)) == (step, @may_drop_a_pair(step))
    }

    expect counts[at] == Counts {
      at_risk: list.at_risk.size,
      locked_out: list.locked_out.size,
      steps: list.steps.size,
      still_open: list.still_open.size,
    }
  }
}

fn named(accounts: [ListedAccount], standing: Standing) -> List<Named> {
  accounts.filter(account => account.standing == standing).map(account => Named { id: account.id })
}

// Does the steps in a copy of the model. A new phone or method has the id 0.
fn Mirror.expected_still_open(self, owner: Owner, steps: [Step]) -> List<Named> {
  if owner is :agency { return [] }
  var done = copy @world
  for step in steps {
    if step.method_id is some(way) {
      expect done.apply(:remove(way)) == 204
    } else if step.account_id is some(account) {
      done.ways.push(Way { id: 0, account, needs: [step.device_id else 0] })
    } else if step.device_id is some(device) {
      expect done.apply(:give(device, none)) == 204
    } else {
      done.devices.push(Device { id: 0, owner })
    }
  }

  start = done.lost_and_leavers_devices().filter(id => done.owner_of(id) is :agency)
  done.accounts_of(owner).filter(id => done.opens(start, id)).map(id => Named { id })
}

// What a manager would take the quoted names in an instruction to mean. Each is the list's owner's,
// unless the words say that it's the agency's.
fn Mirror.read(self, instruction: Str, owner: Owner) -> List<Int> {
  instruction.split_text("’").filter_map(part => {
    (before, rest) = part.cut_text("‘")
    name = try rest
    whose = if before.ends_with("the agency's ") { Owner.agency } else { owner }
    @world.named(whose, name)
  })
}

// The devices and accounts that a step's ids say it's about.
fn Mirror.named_by(self, step: Step) -> List<Int> {
  way = @world.ways.first_where(way => some(way.id) == step.method_id)
  [step.account_id, step.device_id].filter_map(id => id) + (way?.needs else [])
}

const pairing_advice: Str =
  ". It has a method that needs two things, so pair the phone with a second if you can."

// Whether the step adds a way into an account that has one which needs two things.
fn Mirror.may_drop_a_pair(self, step: Step) -> Bool {
  step.action is "add_method" | "reclaim"
    and @world.ways.any(way => some(way.account) == step.account_id and way.needs.size == 2)
}

data WeakPoint { id: Int, owner: Text? = none, count: Int, accounts: List<Named> }
data WeakPoints is Json { people: List<WeakPoint>, devices: List<WeakPoint> }

// Has each assistant leave, and each device of any owner's get lost, in a copy of the model.
pub fn Mirror.compare_weak_points(self) {
  for owner in Owner.all {
    people =
      assistants.map(id => weak_point(id, none, @world.cost_of(Supposed { left: [id] }, owner)))
    devices = @world.devices.map(device => {
      whose: Text = if device.owner is :agency { "agency" } else { "client" }
      weak_point(device.id, whose, @world.cost_of(Supposed { lost: [device.id] }, owner))
    })

    expect @get<WeakPoints>("{owner.path}/weak-points")
      == WeakPoints { people: ranked(people), devices: ranked(devices) }
  }
}

// No owner here has over 20 accounts.
fn weak_point(id: Int, take owner: Text?, cost: [Int]) -> WeakPoint {
  WeakPoint { id, owner, count: cost.size, accounts: cost.map(account => Named { id: account }) }
}

// The points come in order of id, and the sort is stable.
fn ranked(points: [WeakPoint]) -> List<WeakPoint> {
  points.filter(point => point.count > 0).sorted_by(point => -point.count)
}

// ## Random histories

fn pick<T: Copy>(edit rng: random.Rng, choices: [T]) -> T { choices[rng.below(choices.size)] }

// Gives each owner three devices and three accounts, with a tangle of methods among them.
pub fn Mirror.fill(edit self, edit rng: random.Rng) {
  for owner in Owner.all {
    for _ in 0..3 {
      is_with_client = owner is not :agency and rng.below(2) == 0
      _ = @add_device(Device {
        owner,
        kind: if rng.below(2) == 0 { :phone } else { pick(edit rng, Kind.all) },
        holder: if is_with_client { none } else { pick(edit rng, assistants) },
        is_personal: owner is :agency and rng.below(2) == 0,
        is_lost: rng.below(8) == 0,
      })

      _ = @add_account(owner)
    }
  }

  for _ in 0..20 { @link_at_random(edit rng) }
}

// A few of these are refused, as when one names another client's device.
fn Mirror.link_at_random(edit self, edit rng: random.Rng) {
  account = rng.choice(@world.accounts) else return
  var choices = @world.devices.map(device => device.id) + @world.accounts.map(other => other.id)
  if rng.below(8) > 0 {
    choices.retain(id => [account.owner, :agency].has(@world.owner_of(id)))
  }

  rng.shuffle(edit choices)
  _ = @link(account.id, choices.first_items(if rng.below(3) == 0 { 2 } else { 1 }))
}

// The other owners use the account's name too, so it's usually given one of its own first.
pub fn Mirror.move_at_random(edit self, edit rng: random.Rng) {
  id = (rng.choice(@world.accounts) else return).id
  if rng.below(4) > 0 { expect @change(:rename(id, "Account {id}")) == 204 }
  _ = @change(:move(id, pick(edit rng, Owner.all)))
}

// Adds, renames or moves something, with one of a few names that have several spellings each.
pub fn Mirror.name_at_random(edit self, edit rng: random.Rng) {
  endings = "ß ss Sſ s i ı I ﬁ Fı σ ς Σ é É e ǆ ǅ Ǆ".split(' ').list()
  name = "{pick<Str>(edit rng, ["a", "A"])}{pick(edit rng, endings)}"
  owner = pick(edit rng, Owner.all)
  change: Change = match rng.below(5) {
    0 => :rename_device((rng.choice(@world.devices) else return).id, name)
    1 => :rename((rng.choice(@world.accounts) else return).id, name)
    2 => :move((rng.choice(@world.accounts) else return).id, owner)
    else => {
      _ = if rng.below(2) == 0 {
        @try_add_device(Device { owner, holder: admin }, name)
      } else {
        @try_add_account(owner, name)
      }

      return
    }
  }

  _ = @change(change)
}

pub fn Mirror.change_at_random(edit self, edit rng: random.Rng) {
  change: Change = match rng.below(18) {
    0..=3 => :remove((rng.choice(@world.ways) else return).id)
    4..=7 =>
      :set_status(pick(edit rng, assistants), pick(edit rng, [:active, :leaving, :leaving, :left]))
    8 | 9 => :set_lost((rng.choice(@world.devices) else return).id, rng.below(3) > 0)
    10 => :give((rng.choice(@world.devices) else return).id, pick<Int?>(edit rng, [none, 1, 2, 3]))
    11 => :write_off((rng.choice(@world.ways) else return).id)
    12 => :delete_device((rng.choice(@world.devices) else return).id)
    13 => :delete_account((rng.choice(@world.accounts) else return).id)
    14 | 15 => return @move_at_random(edit rng)
    else => return @link_at_random(edit rng)
  }

  _ = @change(change)
}

// ## Rehearsals

// Supposes at least one thing. The ids may repeat, and are in any order.
pub fn Mirror.suppose_at_random(self, edit rng: random.Rng) -> Supposed {
  var supposed = Supposed {}
  for _ in 0..=rng.below(4) {
    match rng.below(4) {
      0 | 1 => supposed.leaving.push(pick(edit rng, assistants))
      2 => supposed.left.push(pick(edit rng, assistants))
      else => supposed.lost.push(pick(edit rng, @world.devices).id)
    }
  }

  supposed
}

fn query_for(supposed: Supposed) -> Text {
  [("leaving", supposed.leaving), ("left", supposed.left), ("lost", supposed.lost)]
    .filter(((_, ids)) => not ids.is_empty())
    .map(((name, ids)) => "{name}={ids.map(id => "{id}").join(",")}")
    .join("&")
}

fn ascending(ids: [Int]) -> List<Int> { Set.of(ids).keys().sorted() }

// Rehearses on every route, and then records the events. Each reply has to be the same both times.
pub fn Mirror.rehearse_and_record(edit self, supposed: Supposed) {
  paths = Owner.all.flat_map(owner => ["{owner.path}/handover", "{owner.path}/weak-points"])
    + ["/handovers"]
  rehearsed = paths.map(path => @manager.get("{path}?{query_for(supposed)}").body)
  @compare()

  for event in @world.events(supposed) { expect @change(event) == 204 }
  supposing = json.object()
    .put("leaving", ascending(supposed.leaving))
    .put("left", ascending(supposed.left))
    .put("lost", ascending(supposed.lost))
    .finish()
  for at, path in paths {
    real = @manager.get(path).body
    expect rehearsed[at] == "{real[..real.size - 1]},\"supposing\":{supposing}}"
  }
}

// ## Following the lists

// The steps that remain of a list, and the phone that its `get_phone` step recorded.
type Progress { owner: Owner, steps: List<Step>, new_phone: Int? = none }

// Fetches every owner's list, and then takes their steps in a random interleaving. What the lists
// suppose may happen between any two steps, or never.
pub fn Mirror.follow_lists(edit self, edit rng: random.Rng, supposed: Supposed = Supposed {}) {
  var lists = Owner.all.map(owner => {
    Progress {
      owner,
      steps: @get<HandoverList>("{owner.path}/handover?{query_for(supposed)}").steps,
    }
  })

  start = @world.after(supposed)
  var to_come = @world.events(supposed)
  loop {
    lists.retain(list => not list.steps.is_empty())
    if lists.is_empty() { return }
    if rng.below(16) == 0 and to_come.pop() is some(event) { expect @change(event) == 204 }
    before = copy @world
    at = rng.below(lists.size)
    @take_step(edit lists[at], start, @world.after(supposed))
    expect not @world.is_worse_than(before)
  }
}

// The step has to be one that its owner can take. `start` is the world that it was planned in,
// and `now` is the latest. Both include what the list supposes.
fn Mirror.take_step(edit self, edit list: Progress, start: World, now: World) {
  step = list.steps.remove(0)
  keeper: Int? = if list.owner is :agency { admin } else { none }
  if step.action == "get_phone" {
    expect list.new_phone is none
    list.new_phone = @add_device(Device { owner: list.owner, holder: keeper })
    return
  }

  if step.action == "hand_over" {
    device = @world.device(step.device_id else panic("it names no device"))
    expect device.owner == list.owner and not device.is_personal
    expect now.standing(device.id) is :at_risk
    expect @change(:give(device.id, keeper)) == 204
    return
  }

  account = step.account_id else panic("it names no account")
  expect @world.owner_of(account) == list.owner
  expect step.action == "reclaim" or now.standing(account) is not :locked_out
  if step.action == "remove_method" {
    way = @world.ways.first_where(way => some(way.id) == step.method_id)
      else panic("no such method")
    expect way.account == account and way.needs.any(need => start.standing(need) is not :safe)
    expect @change(:remove(way.id)) == 204
    return
  }

  expect start.standing(account) is not :safe
  expect step.action == "add_method" or start.standing(account) is :locked_out
  phone = @world.device(step.device_id else list.new_phone else panic("it has no phone"))
  expect phone.owner == list.owner and phone.kind is :phone and not phone.is_personal
  expect now.standing(phone.id) is :safe and (list.owner is :agency or phone.holder is none)
  expect @link(account, [phone.id]) is not none
}

pub fn Mirror.steps_to_do(self) -> Int {
  overview = @get<Overview>("/handovers")
  overview.agency.steps + overview.clients.sum(client => client.counts.steps)
}
