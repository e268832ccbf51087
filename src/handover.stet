// Works out one owner's handover list.
part rehearsed_lists, still_open, two_lists

import graph
import ./chains { Chains, Method, follows, has_each, is_closed }
import ./records { Device, Horizon, Records }

// Stands for the phone of a `get_phone` step, which has no id yet. Stored ids start at 1.
pub const new_phone = 0

pub type Step =
  | hand_over(device: Int)
  | get_phone
  | add_method(account: Int, phone: Int)
  | reclaim(account: Int, phone: Int)  // Ask the provider for the account, and then add the phone.
  | remove_method(Method)

// ## What a list does
// These define the claims' terms, and never run.

// Whether `assets` has what this step gives the owner.
spec fn has_gain(assets: Set<Int>, step: Step) -> Bool {
  match step {
    :hand_over(device) => assets.has(device)
    :get_phone => assets.has(new_phone)
    :add_method(account, phone) | :reclaim(account, phone) =>
      not assets.has(phone) or assets.has(account)
    :remove_method(_) => true
  }
}

spec fn has_gains(assets: Set<Int>, steps: [Step]) -> Bool {
  every step in steps { has_gain(assets, step) }
}

// Once these steps are done, no device, new method or remaining method adds anything to `assets`.
spec fn is_settled(records: Records, done: [Step], horizon: Horizon, assets: Set<Int>) -> Bool {
  has_devices(assets, records, horizon)
    and has_gains(assets, done)
    and every method in records.methods {
      if method.works_with(assets) and not done.has(:remove_method(method)) {
        assets.has(method.account)
      }
    }
}

spec fn has_devices(assets: Set<Int>, records: Records, horizon: Horizon) -> Bool {
  every device in records.devices {
    if device.works(horizon) { assets.has(device.id) }
  }
}

// This is `chains.follows`, for the records as they are once these steps are done.
spec fn can_regain(records: Records, done: [Step], horizon: Horizon, asset: Int) -> Bool {
  every assets: Set<Int> {
    if is_settled(records, done, horizon, assets) { assets.has(asset) }
  }
}

// Whatever could be regained before the step can be after it, with or without the leavers.
spec fn loses_nothing(records: Records, done: [Step], step: Step) -> Bool {
  every horizon: Horizon {
    every asset: Int {
      if can_regain(records, done, horizon, asset) {
        can_regain(records, done + [step], horizon, asset)
      }
    }
  }
}

spec fn no_step_loses_anything(records: Records, steps: [Step]) -> Bool {
  opaque
  every at in 0..steps.size { loses_nothing(records, steps[..at], steps[at]) }
}

spec fn is_returnable(records: Records, id: Int) -> Bool {
  any device in records.devices { device.id == id and device.custody is :returnable }
}

// Whether the owner has this phone in their own hands once these steps are done.
spec fn has_phone(records: Records, done: [Step], phone: Int) -> Bool {
  phone == new_phone and done.has(:get_phone) or any device in records.devices {
    device.id == phone
      and device.is_phone
      and (device.custody is :with_owner or done.has(:hand_over(phone)))
  }
}

// Whether someone could take this step next. A provider is only asked for an account that nobody
// can sign in to, and a method is only removed from one that's already safe.
spec fn can_be_done(records: Records, done: [Step], step: Step) -> Bool {
  match step {
    :hand_over(device) => is_returnable(records, device)
    :get_phone => true
    :add_method(account, phone) | :reclaim(account, phone) => records.accounts.has(account)
      and has_phone(records, done, phone)
      and can_regain(records, done, :today, account) == (step is :add_method(_, _))
    :remove_method(method) =>
      records.methods.has(method) and can_regain(records, done, :after_departures, method.account)
  }
}

pub spec fn every_step_can_be_done(records: Records, steps: [Step]) -> Bool {
  opaque
  every at in 0..steps.size { can_be_done(records, steps[..at], steps[at]) }
}

// Whether the owner will have this once the list is finished and the leavers have gone.
spec fn will_last(records: Records, asset: Int) -> Bool {
  records.accounts.has(asset)
    or is_returnable(records, asset)
    or follows(records.methods, records.held(:after_departures), asset)
}

spec fn has_to_go(records: Records, method: Method) -> Bool {
  opaque
  records.methods.has(method)
    and records.accounts.has(method.account)
    and not (will_last(records, method.first)
      and will_last(records, method.second else method.first))
}

// Says exactly which devices these steps hand over, and which methods they remove.
pub spec fn hands_over_and_removes(records: Records, steps: [Step]) -> Bool {
  (every device: Int {
    steps.has(:hand_over(device)) == is_returnable(records, device)
  })
    and every method: Method {
      steps.has(:remove_method(method)) == has_to_go(records, method)
    }
}

// Whether a way into one of the owner's accounts, old or new, needs `asset` once these are done.
spec fn is_still_needed(records: Records, done: [Step], asset: Int) -> Bool {
  any account in records.accounts {
    done.has(:add_method(account, asset))
      or done.has(:reclaim(account, asset))
      or any method in records.methods {
        method.account == account
          and (method.first == asset or method.second == some(asset))
          and not done.has(:remove_method(method))
      }
  }
}

// Each device that's lost or a leaver's is handed over, or else opens none of the owner's accounts.
spec fn shuts_out_leavers_and_finders(records: Records, steps: [Step]) -> Bool {
  opaque
  every device in records.devices {
    if device.custody is :returnable | :kept_by_leaver | :gone
        and records.is_only_a_device(device)
        and device.id != new_phone {
      steps.has(:hand_over(device.id)) or not is_still_needed(records, steps, device.id)
    }
  }
}

// ## Planning

// Returns the steps that leave all of the owner's accounts safe, and closed to whoever has a lost
// device or a leaver's. A provider may take weeks over a reclaim, or refuse it, so the accounts
// that can be entered today are finished before the first one.
pub fn plan(records: Records) -> List<Step> {
  claim every_step_can_be_done(records, result)
  claim no_step_loses_anything(records, result)
  claim every account in records.accounts {
    can_regain(records, result, :after_departures, account)
  }

  claim hands_over_and_removes(records, result)
  claim shuts_out_leavers_and_finders(records, result)

  reach = records.reach()
  returnable =
    records.devices.filter(device => device.custody is :returnable).map(device => device.id)
  own = Set.of(records.accounts)
  lasting = Set.of(returnable).union(own).union(reach.after_departures)
  obsolete = records.methods.filter(method => is_obsolete(method, own, lasting))
  kept = records.methods.filter(method => not is_obsolete(method, own, lasting))

  prove every asset: Int { lasting.has(asset) == will_last(records, asset) }
  prove every method: Method { obsolete.has(method) == has_to_go(records, method) }

  var planner = Planner(records, kept)
  for at, device in returnable {
    invariant every handed in returnable[..at] { planner.steps.has(:hand_over(handed)) }
    invariant every step in planner.steps { step is :hand_over(handed) and returnable.has(handed) }

    planner.gain(:hand_over(device), device)
  }

  phone = planner.choose_phone()
  prove every method: Method { not planner.steps.has(:remove_method(method)) }
  planner.secure(records.accounts.filter(account => reach.today.has(account)), phone)
  prove every method: Method { not planner.steps.has(:remove_method(method)) }
  planner.remove(obsolete.filter(method => reach.today.has(method.account)))
  prove every method: Method {
    planner.steps.has(:remove_method(method))
      == (obsolete.has(method) and reach.today.has(method.account))
  }

  planner.secure(records.accounts, phone)
  prove every method: Method {
    planner.steps.has(:remove_method(method))
      == (obsolete.has(method) and reach.today.has(method.account))
  }

  planner.remove(obsolete.filter(method => not reach.today.has(method.account)))
  prove every account in records.accounts {
    can_regain(records, planner.steps, :after_departures, account)
  } by {
    safe_is_regainable(planner, planner.steps, account)
  }

  prove every method: Method {
    planner.steps.has(:remove_method(method)) == obsolete.has(method)
  }

  proof shut_out_by_removals(records, planner.steps)
  planner.steps
}

// Whether this is a way into one of the owner's accounts that needs something that won't last.
fn is_obsolete(method: Method, own: Set<Int>, lasting: Set<Int>) -> Bool {
  own.has(method.account) and not method.works_with(lasting)
}

// Prefers a phone that the owner has already to one that's about to be handed over.
fn owners_phone(records: Records) -> Int? {
  claim if result is some(phone) {
    any device in records.devices {
      device.id == phone and device.is_phone and device.custody is :with_owner | :returnable
    }
  }

  phones = records.devices.filter(device => device.is_phone)
  phones.first_where(phone => phone.custody is :with_owner)?.id
    else phones.first_where(phone => phone.custody is :returnable)?.id
}

// A list that's being written.
type Planner {
  records: Records,
  steps: List<Step> = [],

  // What the owner could regain after the steps, with no help from leavers, and by the methods that
  // no step will remove.
  safe: Set<Int>,
  kept: Chains,

  // What could be entered after the steps, with the leavers' help.
  enterable: Set<Int>,
  recorded: Chains,
}
  claim is_closed(@kept.methods, @safe) and is_closed(@recorded.methods, @enterable)
  claim every method in @kept.methods {
    @records.methods.has(method) and not @steps.has(:remove_method(method))
  }
  claim every assets: Set<Int> {
    if has_devices(assets, @records, :after_departures)
        and has_gains(assets, @steps)
        and is_closed(@kept.methods, assets) {
      assets.has_all(@safe)
    }
  }
  // `enterable` is exactly what could be entered. It may use a removed method, whose account is
  // safe.
  claim @recorded.methods == @records.methods
  claim has_devices(@enterable, @records, :today)
  claim every assets: Set<Int> {
    if assets.has_all(@enterable) { has_gains(assets, @steps) }
  }
  claim every assets: Set<Int> {
    if has_devices(assets, @records, :today)
        and has_gains(assets, @steps)
        and is_closed(@records.methods, assets) {
      assets.has_all(@enterable)
    }
  }
  claim every method in @records.methods {
    if @steps.has(:remove_method(method)) { @safe.has(method.account) }
  }
  claim every_step_can_be_done(@records, @steps) and no_step_loses_anything(@records, @steps)

fn Planner.new(take records: Records, take methods: List<Method>) -> Planner {
  proved require every method in methods { records.methods.has(method) }
  claim result.records == records and result.kept.methods == methods and result.steps.is_empty()

  (kept, recorded) = (Chains(methods), Chains(records.methods))
  safe = kept.regainable(records.held(:after_departures))
  enterable = recorded.regainable(records.held(:today))
  Planner { records, safe, kept, enterable, recorded }
}

// Adds a step that makes `asset` safe.
fn Planner.gain(edit self, step: Step, asset: Int) {
  proved require step is not :remove_method(_) and can_be_done(@records, @steps, step)
  proved require every assets: Set<Int> {
    if assets.has(asset) { has_gain(assets, step) }
  }

  proved require every assets: Set<Int> {
    if assets.has_all(@safe) and has_gain(assets, step) { assets.has(asset) }
  }

  claim @safe.has(asset) and @safe.has_all(old @safe)
  claim @steps == old @steps + [step]

  proof one_more_step(@records, @steps, step)
  @steps.push(step)
  @kept.extend(edit @safe, [asset])
  @recorded.extend(edit @enterable, [asset])
}

// Returns the phone for new methods to use, and has the owner get one if that's needed.
fn Planner.choose_phone(edit self) -> Int {
  proved require every device in @records.devices {
    if device.custody is :returnable { @steps.has(:hand_over(device.id)) }
  }

  claim @can_use(result) or has_each(@safe, @records.accounts)
  claim @steps == old @steps or @steps == old @steps + [:get_phone]

  if owners_phone(@records) is some(phone) and @safe.has(phone) { return phone }
  if @records.accounts.any(account => not @safe.has(account)) { @gain(:get_phone, new_phone) }
  new_phone
}

spec fn Planner.can_use(self, phone: Int) -> Bool {
  @safe.has(phone) and has_phone(@records, @steps, phone)
}

spec fn hands_over_the_same(before: [Step], after: [Step]) -> Bool {
  every device: Int {
    after.has(:hand_over(device)) == before.has(:hand_over(device))
  }
}

spec fn only_adds_methods(before: [Step], after: [Step]) -> Bool {
  hands_over_the_same(before, after)
    and before.has(:get_phone) == after.has(:get_phone)
    and every method: Method {
      after.has(:remove_method(method)) == before.has(:remove_method(method))
    }
}

// Makes these accounts safe.
fn Planner.secure(edit self, accounts: [Int], phone: Int) {
  proved require every account in accounts { @records.accounts.has(account) }
  proved require @can_use(phone) or has_each(@safe, accounts)
  claim has_each(@safe, accounts) and @safe.has_all(old @safe)
  claim only_adds_methods(old @steps, @steps)

  unsafe = accounts.filter(account => not @safe.has(account))
  ordered = upstream_first(unsafe, @records.methods, @enterable)
  for at, account in ordered {
    invariant @safe.has_all(old @safe) and has_each(@safe, ordered[..at])
    invariant only_adds_methods(old @steps, @steps)

    if @safe.has(account) { continue }
    step: Step = if @enterable.has(account) {
      :add_method(account, phone)
    } else {
      :reclaim(account, phone)
    }

    proof enterable_is_exact(self, account)
    @gain(step, account)
  }
}

fn Planner.remove(edit self, methods: [Method]) {
  proved require every method in methods {
    @records.methods.has(method) and @safe.has(method.account) and not @kept.methods.has(method)
  }

  claim hands_over_the_same(old @steps, @steps)
    and @steps.has(:get_phone) == (old @steps).has(:get_phone)
  claim every method: Method {
    @steps.has(:remove_method(method))
      == ((old @steps).has(:remove_method(method)) or methods.has(method))
  }

  for method in methods { @remove_one(method) }
}

fn Planner.remove_one(edit self, method: Method) {
  proved require @records.methods.has(method)
  proved require @safe.has(method.account) and not @kept.methods.has(method)
  claim @steps == old @steps + [:remove_method(method)]

  step = Step.remove_method(method)

  proof safe_is_regainable(self, @steps, method.account)

  // The method's own account doesn't need it, so nor does anything further down the chain.
  proof safe_is_regainable(self, @steps + [step], method.account)
  proof one_more_step(@records, @steps, step)
  @steps.push(step)
}

// Puts each account before those that it helps to recover, unless they recover it too. Securing a
// mailbox then saves a step for each account behind it. A method is no help if it needs something
// that's neither `enterable` nor one of these accounts, such as a lost phone.
fn upstream_first(accounts: [Int], methods: [Method], enterable: Set<Int>) -> List<Int> {
  claim every account: Int { result.has(account) == accounts.has(account) }

  among = Set.of(accounts)
  within_reach = among.union(enterable)
  var edges = List<(Int, Int)>()
  for method in methods {
    if not method.works_with(within_reach) { continue }
    for need in method.needs() {
      if among.has(method.account) and among.has(need) { edges.push((method.account, need)) }
    }
  }

  order = Set.of(graph.strongly_connected_components(accounts, edges).flat_map(ring => ring))
  accounts.sorted_by(account => order.position(account) else panic("each node is in a component"))
}

// ## Lemmas

// Before its first step, a list's claims agree with the standings that are reported.
pub proof fn a_list_starts_from_the_records(records: Records, horizon: Horizon, asset: Int) {
  claim can_regain(records, [], horizon, asset)
    == chains.follows(records.methods, records.held(horizon), asset)
}

pub proof fn new_methods_use_the_owners_phone(records: Records, steps: [Step]) {
  require every_step_can_be_done(records, steps), hands_over_and_removes(records, steps)
  claim every step in steps {
    if step is :add_method(_, phone) | :reclaim(_, phone) and phone != new_phone {
      any device in records.devices {
        device.id == phone
          and device.is_phone
          and (device.custody is :with_owner or is_returnable(records, phone))
      }
    }
  }
}

proof fn shut_out_by_removals(records: Records, steps: [Step]) {
  require every_step_can_be_done(records, steps), hands_over_and_removes(records, steps)
  require every device in records.devices {
    if records.is_only_a_device(device) and not device.works(:after_departures) {
      not follows(records.methods, records.held(:after_departures), device.id)
    }
  }

  claim shuts_out_leavers_and_finders(records, steps)
}

proof fn one_more_step(records: Records, done: [Step], step: Step) {
  require no_step_loses_anything(records, done), loses_nothing(records, done, step)
  require every_step_can_be_done(records, done), can_be_done(records, done, step)
  claim no_step_loses_anything(records, done + [step])
  claim every_step_can_be_done(records, done + [step])
}

proof fn safe_is_regainable(planner: Planner, done: [Step], asset: Int) {
  require planner.safe.has(asset)
  require every step in planner.steps { done.has(step) }
  require every method in planner.kept.methods { not done.has(:remove_method(method)) }
  claim every horizon: Horizon { can_regain(planner.records, done, horizon, asset) }
}

proof fn enterable_is_exact(planner: Planner, asset: Int) {
  claim planner.enterable.has(asset) == can_regain(planner.records, planner.steps, :today, asset)
}
