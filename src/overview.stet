// Tells managers whose handover lists have anything on them.
import json { Json }
import server/db { Tx }
import server/http
import server/verbs { Verbs }
import ./access { Manager }
import ./api { Paging }
import ./clients { Client }
import ./handover
import ./inventory
import ./records { Records }

pub fn add_routes(edit router: http.Router<Text>) { router.query("GET /handovers", show) }

data Counts { at_risk: Int, locked_out: Int, steps: Int }
data Affected { id: Int, name: Text, counts: Counts }
data Overview is Json { agency: Counts, clients: List<Affected>, next: Text? }

// `limit` is how many clients are looked at, so a page may be short. But it's only empty if it's
// the last, or a manager could take it to mean that there's nothing to do.
fn show(manager: Manager, edit tx: Tx, paging: Paging) -> Overview {
  agency = inventory.load(manager.member, edit tx, :agency)
  var affected = List<Affected>(), wanted = paging.page()
  loop {
    page = tx.page<Client>(access.clients(manager.member), "id", wanted)
    for client in page.items {
      counts = count(agency.with_client(manager.member, edit tx, client.id).records())
      if counts.steps > 0 {
        affected.push(Affected { id: client.id, name: client.name, counts })
      }
    }

    if page.next is none or not affected.is_empty() {
      return Overview { agency: count(agency.records()), clients: affected, next: page.next }
    }

    wanted.after = page.next
  }
}

fn count(known: Records) -> Counts {
  reach = known.reach()
  Counts {
    at_risk: known.accounts.count(account => reach.standing(account) is :at_risk),
    locked_out: known.accounts.count(account => reach.standing(account) is :locked_out),
    steps: handover.plan(known).size,
  }
}
