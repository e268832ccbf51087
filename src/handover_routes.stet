// Gives managers the handover lists.
import server/db { Tx }
import server/http
import server/verbs { Verbs }
import ./access { Credential, Manager }
import ./handover_lists { HandoverList }
import ./inventory
import ./owners { Owner }
import ./rehearsals { Asked }

pub fn add_routes(edit router: http.Router<Credential>) {
  router.query("GET /clients/:id/handover", show_for_client)
  router.query("GET /agency/handover", show_for_agency)
}

fn show_for_client(
  manager: Manager,
  edit tx: Tx,
  id: Int,
  asked: Asked,
  request: http.Request,
) -> HandoverList {
  show(manager, edit tx, :client(id), asked, request)
}

fn show_for_agency(
  manager: Manager,
  edit tx: Tx,
  asked: Asked,
  request: http.Request,
) -> HandoverList {
  show(manager, edit tx, :agency, asked, request)
}

fn show(
  manager: Manager,
  edit tx: Tx,
  owner: Owner,
  asked: Asked,
  request: http.Request,
) -> HandoverList {
  owner.check_exists(manager.member, edit tx)
  supposed = asked.checked(manager.member, edit tx, request)
  loaded = inventory.load(manager.member, edit tx, owner).supposing(supposed)
  HandoverList { ..handover_lists.list_for(loaded), supposing: supposed.shown() }
}
