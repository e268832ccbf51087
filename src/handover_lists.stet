// Works out what an owner's handover list says, and proves that it follows from their rows.
import json { Json }
import ./api { NamedAccount }
import ./handover { Step }
import ./instructions { WordedStep, worded }
import ./inventory { Inventory }
import ./records { Records, Standing }
import ./rehearsals { Supposition }

pub data HandoverList {
  at_risk: List<NamedAccount>,
  locked_out: List<NamedAccount>,
  still_open: List<NamedAccount>,
  steps: List<WordedStep>,
  supposing: Supposition? = none,
}

pub HandoverList is Json

spec fn lists_those_that_are(
  standing: Standing,
  listed: [NamedAccount],
  loaded: Inventory,
) -> Bool {
  opaque
  every id: Int {
    (any account in listed { account.id == id })
      == (loaded.has_account(id) and loaded.standing(id) == standing)
  }
}

pub fn list_for(loaded: Inventory) -> HandoverList {
  claim lists_those_that_are(:at_risk, result.at_risk, loaded)
  claim lists_those_that_are(:locked_out, result.locked_out, loaded)

  spec planned = handover.plan(loaded.records())
  claim result.still_open == still_open_after(loaded, loaded.records(), planned)
  claim result.steps == steps_for(loaded, loaded.records(), planned)

  // A finished list hides no open door.
  claim if result.steps.is_empty() and result.still_open.is_empty() {
    loaded.is_shut_to_leavers_and_finders()
  }

  known = loaded.records()
  (at_risk, locked_out) = at_risk_and_locked_out(loaded, known)
  steps = handover.plan(known)
  HandoverList {
    at_risk,
    locked_out,
    still_open: still_open_after(loaded, known, steps),
    steps: steps_for(loaded, known, steps),
  }
}

fn at_risk_and_locked_out(
  loaded: Inventory,
  known: Records,
) -> (List<NamedAccount>, List<NamedAccount>) {
  proved require known == loaded.records()
  claim lists_those_that_are(:at_risk, result.0, loaded)
  claim lists_those_that_are(:locked_out, result.1, loaded)

  reach = known.reach()
  accounts = known.accounts.map(id => loaded.named(id))
  (
    accounts.filter(account => reach.standing(account.id) is :at_risk),
    accounts.filter(account => reach.standing(account.id) is :locked_out),
  )
}

fn still_open_after(loaded: Inventory, known: Records, steps: [Step]) -> List<NamedAccount> {
  proved require known == loaded.records()
  proved require handover.hands_over_and_removes(known, steps)
  claim every id: Int {
    (any account in result { account.id == id })
      == (loaded.has_account(id) and handover.is_still_open(known, steps, id))
  }

  claim if steps.is_empty() and result.is_empty() { loaded.is_shut_to_leavers_and_finders() }

  open = handover.still_open(known, steps)
  prove if steps.is_empty() { loaded.bounds_leavers_and_finders(open) } by {
    loaded.bound_from_records(known, open)
  }

  ids = known.accounts.filter(id => open.has(id))
  prove every id: Int { ids.has(id) == (loaded.has_account(id) and open.has(id)) }
  ids.map(id => loaded.named(id))
}

// A phone that isn't lost, and that the owner either has or will be handed.
spec fn is_owners_phone(id: Int, loaded: Inventory) -> Bool {
  opaque
  loaded.device(id) is some(row)
    and row.is_phone
    and (row.is_in_hands_of(loaded.owner) or row.can_be_asked_for(loaded.owner))
}

fn steps_for(loaded: Inventory, known: Records, steps: [Step]) -> List<WordedStep> {
  proved require known == loaded.records()
  proved require handover.every_step_can_be_done(known, steps)
  proved require handover.hands_over_and_removes(known, steps)
  claim result.size == steps.size and every at, step in steps { result[at].means(step) }

  // Nobody is asked for a device that's lost, personal or another owner's.
  claim every step in result {
    if step.action is :hand_over {
      step.device_id is some(id)
        and loaded.device(id) is some(row)
        and row.can_be_asked_for(loaded.owner)
    }
  }

  claim every step in result {
    if step.action is :add_method | :reclaim and step.device_id is some(id) {
      is_owners_phone(id, loaded)
    }
  }

  proof handover.new_methods_use_the_owners_phone(known, steps)
  prove every step in steps {
    if step is :add_method(_, phone) | :reclaim(_, phone) and phone != handover.new_phone {
      is_owners_phone(phone, loaded)
    }
  }

  paired =
    Set.of(known.methods.filter(method => method.second is not none).map(method => method.account))
  steps.map(step => worded(step, loaded, paired))
}
