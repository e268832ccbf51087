// Gives managers the handover lists, in words.
import json { Json }
import server/db { Tx }
import server/http
import server/verbs { Verbs }
import ./access { Credential, Manager }
import ./handover { Step }
import ./inventory { Inventory }
import ./owners { Owner }
import ./records { Records, Standing }
import ./rehearsals { Asked, Supposition }

pub fn add_routes(edit router: http.Router<Credential>) {
  router.query("GET /clients/:id/handover", show_for_client)
  router.query("GET /agency/handover", show_for_agency)
}

pub data Account { id: Int, name: Text }

type Action = hand_over | get_phone | add_method | reclaim | remove_method

data WordedStep {
  action: Action,
  instruction: Text,
  account_id: Int? = none,
  device_id: Int? = none,
  method_id: Int? = none,
}

data HandoverList is Json {
  at_risk: List<Account>,
  locked_out: List<Account>,
  still_open: List<Account>,
  steps: List<WordedStep>,
  supposing: Supposition? = none,
}

fn show_for_client(
  manager: Manager,
  edit tx: Tx,
  id: Int,
  asked: Asked,
  request: http.Request,
) -> HandoverList {
  show(manager, edit tx, :client(id), asked, request)
}

fn show_for_agency(
  manager: Manager,
  edit tx: Tx,
  asked: Asked,
  request: http.Request,
) -> HandoverList {
  show(manager, edit tx, :agency, asked, request)
}

fn show(
  manager: Manager,
  edit tx: Tx,
  owner: Owner,
  asked: Asked,
  request: http.Request,
) -> HandoverList {
  owner.check_exists(manager.member, edit tx)
  supposed = asked.checked(manager.member, edit tx, request)
  loaded = inventory.load(manager.member, edit tx, owner).supposing(supposed)
  HandoverList { ..list_for(loaded), supposing: supposed.shown() }
}

spec fn lists_those_that_are(standing: Standing, listed: [Account], loaded: Inventory) -> Bool {
  opaque
  every id: Int {
    (any account in listed { account.id == id })
      == (loaded.has_account(id) and loaded.standing(id) == standing)
  }
}

fn list_for(loaded: Inventory) -> HandoverList {
  claim lists_those_that_are(:at_risk, result.at_risk, loaded)
  claim lists_those_that_are(:locked_out, result.locked_out, loaded)

  spec planned = handover.plan(loaded.records())
  claim result.still_open == still_open_after(loaded, loaded.records(), planned)
  claim result.steps == steps_for(loaded, loaded.records(), planned)

  // A finished list hides no open door.
  claim if result.steps.is_empty() and result.still_open.is_empty() {
    loaded.is_shut_to_leavers_and_finders()
  }

  known = loaded.records()
  (at_risk, locked_out) = at_risk_and_locked_out(loaded, known)
  steps = handover.plan(known)
  HandoverList {
    at_risk,
    locked_out,
    still_open: still_open_after(loaded, known, steps),
    steps: steps_for(loaded, known, steps),
  }
}

pub fn named(id: Int, loaded: Inventory) -> Account { Account { id, name: loaded.asset(id).name } }

fn at_risk_and_locked_out(loaded: Inventory, known: Records) -> (List<Account>, List<Account>) {
  proved require known == loaded.records()
  claim lists_those_that_are(:at_risk, result.0, loaded)
  claim lists_those_that_are(:locked_out, result.1, loaded)

  reach = known.reach()
  accounts = known.accounts.map(id => named(id, loaded))
  (
    accounts.filter(account => reach.standing(account.id) is :at_risk),
    accounts.filter(account => reach.standing(account.id) is :locked_out),
  )
}

fn still_open_after(loaded: Inventory, known: Records, steps: [Step]) -> List<Account> {
  proved require known == loaded.records()
  proved require handover.hands_over_and_removes(known, steps)
  claim every id: Int {
    (any account in result { account.id == id })
      == (loaded.has_account(id) and handover.is_left_open(known, steps, id))
  }

  claim if steps.is_empty() and result.is_empty() { loaded.is_shut_to_leavers_and_finders() }

  open = handover.left_open(known, steps)
  prove if steps.is_empty() { loaded.bounds_leavers_and_finders(open) } by {
    loaded.bound_from_records(known, open)
  }

  ids = known.accounts.filter(id => open.has(id))
  prove every id: Int { ids.has(id) == (loaded.has_account(id) and open.has(id)) }
  ids.map(id => named(id, loaded))
}

// A phone that isn't lost, and that the owner either has or will be handed.
spec fn is_owners_phone(id: Int, loaded: Inventory) -> Bool {
  opaque
  loaded.device(id) is some(row)
    and row.is_phone
    and (row.is_in_hands_of(loaded.owner) or row.can_be_asked_for(loaded.owner))
}

fn steps_for(loaded: Inventory, known: Records, steps: [Step]) -> List<WordedStep> {
  proved require known == loaded.records()
  proved require handover.every_step_can_be_done(known, steps)
  proved require handover.hands_over_and_removes(known, steps)
  claim result.size == steps.size and every at, step in steps { result[at].means(step) }

  // Nobody is asked for a device that's lost, personal or another owner's.
  claim every step in result {
    if step.action is :hand_over {
      step.device_id is some(id)
        and loaded.device(id) is some(row)
        and row.can_be_asked_for(loaded.owner)
    }
  }

  claim every step in result {
    if step.action is :add_method | :reclaim and step.device_id is some(id) {
      is_owners_phone(id, loaded)
    }
  }

  proof handover.new_methods_use_the_owners_phone(known, steps)
  prove every step in steps {
    if step is :add_method(_, phone) | :reclaim(_, phone) and phone != handover.new_phone {
      is_owners_phone(phone, loaded)
    }
  }

  paired =
    Set.of(known.methods.filter(method => method.second is not none).map(method => method.account))
  steps.map(step => worded(step, loaded, paired))
}

// Whether the action and the ids say what the step does. A new phone has no id.
spec fn WordedStep.means(self, step: Step) -> Bool {
  said = (@action, @account_id, @device_id, @method_id)
  match step {
    :hand_over(device) => said == (:hand_over, none, some(device), none)
    :get_phone => said == (:get_phone, none, none, none)
    :add_method(account, phone) => said == (:add_method, some(account), recorded(phone), none)
    :reclaim(account, phone) => said == (:reclaim, some(account), recorded(phone), none)
    :remove_method(method) => said == (:remove_method, some(method.account), none, some(method.id))
  }
}

// `paired` has the accounts that have a method which needs two things.
fn worded(step: Step, loaded: Inventory, paired: Set<Int>) -> WordedStep {
  claim result.means(step)

  keeper = if loaded.owner is :agency { "a colleague who is staying" } else { "the client" }
  match step {
    :hand_over(device) => {
      asset = loaded.asset(device)
      holder = asset.holder_name else panic("only staff hand devices over")
      var instruction = "Have {holder} hand {quoted(device, loaded)} to {keeper}."
      if asset.is_backup_codes {
        instruction += " Then have them replaced with new codes, since {holder} may have kept a copy."
      }

      WordedStep { action: :hand_over, instruction, device_id: device }
    }
    :get_phone => WordedStep {
      action: :get_phone,
      instruction: "Record a new phone that {keeper} holds.",
    }
    :add_method(account, phone) => WordedStep {
      action: :add_method,
      instruction: "Sign in to {quoted(account, loaded)}, and add recovery by {phone_name(phone, loaded)}.{pairing_advice(account, paired)}",
      account_id: account,
      device_id: recorded(phone),
    }
    :reclaim(account, phone) => WordedStep {
      action: :reclaim,
      instruction: "Ask the provider to restore {quoted(account, loaded)}, and add recovery by {phone_name(phone, loaded)}.{pairing_advice(account, paired)}",
      account_id: account,
      device_id: recorded(phone),
    }
    :remove_method(method) => {
      needs = method.needs().map(need => quoted(need, loaded)).join(" with ")
      WordedStep {
        action: :remove_method,
        instruction: "Sign in to {quoted(method.account, loaded)}, and remove recovery by {needs}.",
        account_id: method.account,
        method_id: method.id,
      }
    }
  }
}

// A new method needs just one phone, so whoever finds that could do without the second thing.
fn pairing_advice(account: Int, paired: Set<Int>) -> Str {
  if not paired.has(account) { return "" }
  " It has a method that needs two things, so pair the phone with a second if you can."
}

// A client and the agency may use the same name, so a client's list says which are the agency's.
fn quoted(id: Int, loaded: Inventory) -> Text {
  asset = loaded.asset(id)
  whose = if asset.client_id == loaded.owner.client_id() { "" } else { "the agency's " }
  "{whose}‘{asset.name}’"
}

fn recorded(phone: Int) -> Int? {
  claim (result is none) == (phone == handover.new_phone) and (result else phone) == phone

  if phone == handover.new_phone { none } else { phone }
}

fn phone_name(phone: Int, loaded: Inventory) -> Text {
  if recorded(phone) is some(id) { quoted(id, loaded) } else { "the new phone" }
}
