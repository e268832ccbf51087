// Reads all that bears on one owner's accounts, and turns it into the records that the rules use.
import sql { Row }
import server/db { Tx }
import ./access { Member, Status }
import ./assets { Owner }
import ./chains { Method }
import ./methods
import ./records { Custody, Device, Records }

pub data Asset {
  id: Int,
  client_id: Int?,
  name: Text,
  is_account: Bool,
  is_phone: Bool,
  is_personal: Bool,
  is_lost: Bool,

  // These are none unless a member of staff holds it.
  holder_name: Text?,
  holder_status: Status?,
}

Asset is Row

fn Asset.custody(self, owner: Owner) -> Custody {
  claim result.works_today == not (@is_lost or @holder_status == some(:left))
  claim result.lasts == (result.works_today and @holder_status != some(:leaving))

  // Nobody is told to give up their personal device, or to give a client one that others may need.
  claim if result is :returnable { not @is_personal and @client_id == owner.client_id() }

  if @is_lost { return :gone }
  is_owners = Owner.of(@client_id) == owner and not @is_personal
  match @holder_status else return :with_owner {
    :left => :gone
    :leaving => if is_owners { :returnable } else { :leaving }

    // The agency has no hands but its staff's.
    :active => if is_owners and owner is :agency { :with_owner } else { :with_staff }
  }
}

// A client's inventory includes the agency's, since their chains may pass through it.
pub type Inventory {
  pub readonly owner: Owner,
  assets: Map<Int, Asset> = Map(),
  methods: List<Method> = [],
}

pub fn load(member: Member, edit tx: Tx, owner: Owner) -> Inventory {
  agency = Inventory { owner: :agency }.extended_to(member, edit tx, :agency)
  if owner is :client(id) { agency.with_client(member, edit tx, id) } else { agency }
}

// Loads a client's inventory, without reading the agency's again.
pub fn Inventory.with_client(take self, member: Member, edit tx: Tx, id: Int) -> Inventory {
  require @owner is :agency

  @extended_to(member, edit tx, :client(id))
}

data StoredMethod is Row { id: Int, account_id: Int, first_id: Int, second_id: Int? }

fn Inventory.extended_to(take self, member: Member, edit tx: Tx, owner: Owner) -> Inventory {
  found = tx.all<Asset>("""
    select asset.id, asset.client_id, asset.name, asset.is_personal, asset.is_lost,
      asset.kind = 'account' as is_account, asset.kind = 'phone' as is_phone,
      staff.name as holder_name, staff.status as holder_status
    from {assets.owned_by(member, owner)}
    left join {access.staff(member)} on staff.id = asset.holder_id
    order by asset.id
    """)
  for asset in take found { @assets[asset.id] = asset }

  for row in tx.all<StoredMethod>("select * from {methods.owned_by(member, owner)} order by id") {
    @methods.push(Method {
      id: row.id,
      account: row.account_id,
      first: row.first_id,
      second: row.second_id,
    })
  }

  @owner = owner
  self
}

pub fn Inventory.records(self) -> Records {
  var devices = List<Device>(), accounts = List<Int>()
  for id, asset in @assets {
    if not asset.is_account {
      devices.push(Device { id, custody: asset.custody(@owner), is_phone: asset.is_phone })
    } else if Owner.of(asset.client_id) == @owner {
      accounts.push(id)
    }
  }

  Records { devices, accounts, methods: @methods }
}

pub fn Inventory.asset(self, id: Int) -> read Asset {
  @assets.get(id) else panic("a method only names its owner's assets and the agency's")
}
