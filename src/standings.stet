// Lists an owner's accounts, each with its methods and how safe they leave it.
import json { Json }
import server/db { Tx }
import server/http
import server/verbs { Verbs }
import ./access { Credential, Member }
import ./api { Items }
import ./inventory { Inventory }
import ./owners { Owner }
import ./records { Standing }

pub fn add_routes(edit router: http.Router<Credential>) {
  router.query("GET /clients/:id/accounts", list_for_client)
  router.query("GET /agency/accounts", list_for_agency)
}

data ListedMethod { id: Int, needs: List<Int> }
data ListedAccount is Json { id: Int, name: Text, standing: Standing, methods: List<ListedMethod> }

fn list_for_client(member: Member, edit tx: Tx, id: Int) -> Items<ListedAccount> {
  owner = Owner.client(id)
  owner.check_exists(member, edit tx)
  list(inventory.load(member, edit tx, owner))
}

fn list_for_agency(member: Member, edit tx: Tx) -> Items<ListedAccount> {
  list(inventory.load(member, edit tx, :agency))
}

fn list(loaded: Inventory) -> Items<ListedAccount> {
  claim every id: Int {
    result.items.any(item => item.id == id) == loaded.has_account(id)
  }

  claim every item in result.items { item.standing == loaded.standing(item.id) }

  known = loaded.records()
  reach = known.reach()
  by_account = known.methods.group_by(method => method.account)
  items = known.accounts.map(id => {
    methods = (by_account.get(id) else []).map(method => ListedMethod {
      id: method.id,
      needs: method.needs(),
    })

    ListedAccount { id, name: loaded.asset(id).name, standing: reach.standing(id), methods }
  })

  Items { items }
}
