// Gives managers the handover lists, in words.
import json { Json }
import server/db { Tx }
import server/http
import server/verbs { Verbs }
import ./access { Manager }
import ./assets
import ./handover { Step }
import ./inventory { Inventory }

pub fn add_routes(edit router: http.Router<Text>) {
  router.query("GET /clients/:id/handover", show_for_client)
  router.query("GET /agency/handover", show_for_agency)
}

data Account { id: Int, name: Text }

type Action = hand_over | get_phone | add_method | reclaim | remove_method

data WordedStep {
  action: Action,
  instruction: Text,
  account_id: Int? = none,
  device_id: Int? = none,
  method_id: Int? = none,
}

data HandoverList is Json {
  at_risk: List<Account>,
  locked_out: List<Account>,
  steps: List<WordedStep>,
}

fn show_for_client(manager: Manager, edit tx: Tx, id: Int) -> HandoverList {
  owner = assets.client(manager.member, edit tx, id)
  list_for(inventory.load(manager.member, edit tx, owner))
}

fn show_for_agency(manager: Manager, edit tx: Tx) -> HandoverList {
  list_for(inventory.load(manager.member, edit tx, :agency))
}

fn list_for(loaded: Inventory) -> HandoverList {
  known = loaded.records()
  reach = known.reach()
  accounts = known.accounts.map(id => Account { id, name: loaded.asset(id).name })
  HandoverList {
    at_risk: accounts.filter(account => reach.standing(account.id) is :at_risk),
    locked_out: accounts.filter(account => reach.standing(account.id) is :locked_out),
    steps: handover.plan(known).map(step => worded(step, loaded)),
  }
}

fn worded(step: Step, loaded: Inventory) -> WordedStep {
  keeper = if loaded.owner is :agency { "a colleague who is staying" } else { "the client" }
  match step {
    :hand_over(device) => {
      holder = loaded.asset(device).holder_name else panic("only staff hand devices over")
      WordedStep {
        action: :hand_over,
        instruction: "Have {holder} hand {quoted(device, loaded)} to {keeper}.",
        device_id: device,
      }
    }
    :get_phone => WordedStep {
      action: :get_phone,
      instruction: "Record a new phone that {keeper} holds.",
    }
    :add_method(account, phone) => WordedStep {
      action: :add_method,
      instruction: "Sign in to {quoted(account, loaded)}, and add recovery by {phone_name(phone, loaded)}.",
      account_id: account,
      device_id: recorded(phone),
    }
    :reclaim(account, phone) => WordedStep {
      action: :reclaim,
      instruction: "Ask the provider to restore {quoted(account, loaded)}, and add recovery by {phone_name(phone, loaded)}.",
      account_id: account,
      device_id: recorded(phone),
    }
    :remove_method(method) => {
      needs = method.needs().map(need => quoted(need, loaded)).join(" with ")
      WordedStep {
        action: :remove_method,
        instruction: "Sign in to {quoted(method.account, loaded)}, and remove recovery by {needs}.",
        account_id: method.account,
        method_id: method.id,
      }
    }
  }
}

fn quoted(asset: Int, loaded: Inventory) -> Text { "‘{loaded.asset(asset).name}’" }

fn recorded(phone: Int) -> Int? {
  if phone == handover.new_phone { none } else { phone }
}

fn phone_name(phone: Int, loaded: Inventory) -> Text {
  if recorded(phone) is some(id) { quoted(id, loaded) } else { "the new phone" }
}
