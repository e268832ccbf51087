// Puts each step of a handover list into words.
import ./handover { Step }
import ./inventory { Inventory }

pub type Action = hand_over | get_phone | add_method | reclaim | remove_method

pub data WordedStep {
  action: Action,
  instruction: Text,
  account_id: Int? = none,
  device_id: Int? = none,
  method_id: Int? = none,
}

// Whether the action and the ids say what the step does. A new phone has no id.
pub spec fn WordedStep.means(self, step: Step) -> Bool {
  said = (@action, @account_id, @device_id, @method_id)
  match step {
    :hand_over(device) => said == (:hand_over, none, some(device), none)
    :get_phone => said == (:get_phone, none, none, none)
    :add_method(account, phone) => said == (:add_method, some(account), recorded(phone), none)
    :reclaim(account, phone) => said == (:reclaim, some(account), recorded(phone), none)
    :remove_method(method) => said == (:remove_method, some(method.account), none, some(method.id))
  }
}

// `paired` has the accounts that have a method which needs two things.
pub fn worded(step: Step, loaded: Inventory, paired: Set<Int>) -> WordedStep {
  claim result.means(step)

  keeper = if loaded.owner is :agency { "a colleague who is staying" } else { "the client" }
  match step {
    :hand_over(device) => {
      asset = loaded.asset(device)
      holder = asset.holder_name else panic("only staff hand devices over")
      var instruction = "Have {holder} hand {quoted(device, loaded)} to {keeper}."
      if asset.is_backup_codes {
        instruction += " Then have them replaced with new codes, since {holder} may have kept a copy."
      }

      WordedStep { action: :hand_over, instruction, device_id: device }
    }
    :get_phone => WordedStep {
      action: :get_phone,
      instruction: "Record a new phone that {keeper} holds.",
    }
    :add_method(account, phone) => WordedStep {
      action: :add_method,
      instruction: "Sign in to {quoted(account, loaded)}, and add recovery by {phone_name(phone, loaded)}.{pairing_advice(account, paired)}",
      account_id: account,
      device_id: recorded(phone),
    }
    :reclaim(account, phone) => WordedStep {
      action: :reclaim,
      instruction: "Ask the provider to restore {quoted(account, loaded)}, and add recovery by {phone_name(phone, loaded)}.{pairing_advice(account, paired)}",
      account_id: account,
      device_id: recorded(phone),
    }
    :remove_method(method) => {
      needs = method.needs().map(need => quoted(need, loaded)).join(" with ")
      WordedStep {
        action: :remove_method,
        instruction: "Sign in to {quoted(method.account, loaded)}, and remove recovery by {needs}.",
        account_id: method.account,
        method_id: method.id,
      }
    }
  }
}

// A new method needs just one phone, so whoever finds that could do without the second thing.
fn pairing_advice(account: Int, paired: Set<Int>) -> Str {
  if not paired.has(account) { return "" }
  " It has a method that needs two things, so pair the phone with a second if you can."
}

// A client and the agency may use the same name, so a client's list says which are the agency's.
fn quoted(id: Int, loaded: Inventory) -> Text {
  asset = loaded.asset(id)
  whose = if asset.client_id == loaded.owner.client_id() { "" } else { "the agency's " }
  "{whose}‘{asset.name}’"
}

fn recorded(phone: Int) -> Int? {
  claim (result is none) == (phone == handover.new_phone) and (result else phone) == phone

  if phone == handover.new_phone { none } else { phone }
}

fn phone_name(phone: Int, loaded: Inventory) -> Text {
  if recorded(phone) is some(id) { quoted(id, loaded) } else { "the new phone" }
}
