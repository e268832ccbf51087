// Tells managers whose handover lists have anything on them.
import json { Json }
import server/db { Tx }
import server/http
import server/verbs { Verbs }
import ./access { Credential, Manager }
import ./api { Paging }
import ./clients { Client }
import ./handover
import ./inventory { Inventory }
import ./rehearsals { Asked, Supposition }

pub fn add_routes(edit router: http.Router<Credential>) {
  // A page can take seconds, and many at once share the cores. With a time limit of its own, its
  // CPU limit is for each stretch between two statements, which is one client's work.
  router.with(http.Options { time_limit: 5m }, group => group.query("GET /handovers", show))
}

data Counts { at_risk: Int, locked_out: Int, steps: Int, still_open: Int }
data ClientCounts { id: Int, name: Text, counts: Counts }

data Overview is Json {
  agency: Counts,
  clients: List<ClientCounts>,
  next: Text?,
  supposing: Supposition?,
}

// Clients with nothing to do are listed too. Skipping them would put no bound on a page's work.
fn show(
  manager: Manager,
  edit tx: Tx,
  paging: Paging,
  asked: Asked,
  request: http.Request,
) -> Overview {
  supposed = asked.checked(manager.member, edit tx, request, other_names: ["after", "limit"])
  agency = inventory.load(manager.member, edit tx, :agency)
  page = tx.page<Client>(access.clients(manager.member), "id", paging.page())
  counted = page.items.map(client => {
    counts = count(agency.with_client(manager.member, edit tx, client.id).supposing(supposed))
    ClientCounts { id: client.id, name: client.name, counts }
  })

  Overview {
    agency: count(agency.supposing(supposed)),
    clients: counted,
    next: page.next,
    supposing: supposed.shown(),
  }
}

fn count(loaded: Inventory) -> Counts {
  spec own = loaded.records().accounts
  claim result.at_risk == own.count(account => loaded.standing(account) is :at_risk)
  claim result.locked_out == own.count(account => loaded.standing(account) is :locked_out)

  spec planned = handover.plan(loaded.records())
  claim result.steps == planned.size
  claim result.still_open
    == own.count(account => handover.is_still_open(loaded.records(), planned, account))

  known = loaded.records()
  reach = known.reach()
  steps = handover.plan(known)
  open = handover.still_open(known, steps)
  Counts {
    at_risk: known.accounts.count(account => reach.standing(account) is :at_risk),
    locked_out: known.accounts.count(account => reach.standing(account) is :locked_out),
    steps: steps.size,
    still_open: known.accounts.count(account => open.has(account)),
  }
}
