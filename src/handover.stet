// Works out one owner's handover list.
import graph
import ./chains { Chains, Method }
import ./records { Records }

// Stands for the phone of a `get_phone` step, which has no id yet. Stored ids start at 1.
pub const new_phone = 0

pub type Step =
  | hand_over(device: Int)
  | get_phone
  | add_method(account: Int, phone: Int)
  | reclaim(account: Int, phone: Int)  // Ask the provider for the account, and then add the phone.
  | remove_method(Method)

// Returns the steps that leave all of the owner's accounts safe, and closed to whoever has a lost
// device or a leaver's. A provider may take weeks over a reclaim, or refuse it, so the accounts
// that can be entered today are finished before the first one.
pub fn plan(records: Records) -> List<Step> {
  reach = records.reach()
  returnable =
    records.devices.filter(device => device.custody is :returnable).map(device => device.id)
  own = Set.of(records.accounts)
  lasting = Set.of(returnable).union(own).union(reach.after_departures)
  obsolete = records.methods.filter(method => is_obsolete(method, own, lasting))
  kept = records.methods.filter(method => not is_obsolete(method, own, lasting))

  var planner = Planner(records, kept)
  for device in returnable { planner.gain(:hand_over(device), device) }

  phone = owners_phone(records) else new_phone
  if not planner.safe.has(phone) and not planner.safe.has_all(own) {
    planner.gain(:get_phone, new_phone)
  }

  planner.secure(records.accounts.filter(account => reach.today.has(account)), phone)
  planner.remove(obsolete.filter(method => reach.today.has(method.account)))
  planner.secure(records.accounts, phone)
  planner.remove(obsolete.filter(method => not reach.today.has(method.account)))
  planner.steps
}

// Whether this is a way into one of the owner's accounts that needs something that won't last.
fn is_obsolete(method: Method, own: Set<Int>, lasting: Set<Int>) -> Bool {
  own.has(method.account) and not method.works_with(lasting)
}

// Prefers a phone that the owner has already to one that's about to be handed over.
fn owners_phone(records: Records) -> Int? {
  phones = records.devices.filter(device => device.is_phone)
  phones.first_where(phone => phone.custody is :with_owner)?.id
    else phones.first_where(phone => phone.custody is :returnable)?.id
}

// A list that's being written.
type Planner {
  records: Records,
  steps: List<Step> = [],

  // What the owner could regain after the steps, with no help from leavers, and by the methods that
  // no step will remove.
  safe: Set<Int>,
  kept: Chains,

  // What could be entered after the steps, with the leavers' help.
  open: Set<Int>,
  recorded: Chains,
}

fn Planner.new(take records: Records, take methods: List<Method>) -> Planner {
  (kept, recorded) = (Chains(methods), Chains(records.methods))
  safe = kept.regainable(records.held(:after_departures))
  open = recorded.regainable(records.held(:today))
  Planner { records, safe, kept, open, recorded }
}

// Adds a step that makes `asset` safe.
fn Planner.gain(edit self, step: Step, asset: Int) {
  @steps.push(step)
  @kept.extend(edit @safe, [asset])
  @recorded.extend(edit @open, [asset])
}

// Makes these accounts safe.
fn Planner.secure(edit self, accounts: [Int], phone: Int) {
  unsafe = accounts.filter(account => not @safe.has(account))
  for account in upstream_first(unsafe, @records.methods) {
    if @safe.has(account) { continue }
    step: Step = if @open.has(account) {
      :add_method(account, phone)
    } else {
      :reclaim(account, phone)
    }

    @gain(step, account)
  }
}

fn Planner.remove(edit self, methods: [Method]) {
  for method in methods { @steps.push(:remove_method(method)) }
}

// Puts each account before those that it helps to recover, unless they recover it too. Securing a
// mailbox then saves a step for each account behind it.
fn upstream_first(accounts: [Int], methods: [Method]) -> List<Int> {
  among = Set.of(accounts)
  var edges = List<(Int, Int)>()
  for method in methods {
    for need in method.needs() {
      if among.has(method.account) and among.has(need) { edges.push((method.account, need)) }
    }
  }

  order = Set.of(graph.strongly_connected_components(accounts, edges).flat_map(ring => ring))
  accounts.sorted_by(account => order.position(account) else panic("each node is in a component"))
}
