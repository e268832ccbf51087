// Reads an inventory from the database.
part of inventory

pub fn load(member: Member, edit tx: Tx, owner: Owner) -> Inventory {
  agency = Inventory { owner: :agency }.extended_to(member, edit tx, :agency)
  if owner is :client(id) { agency.with_client(member, edit tx, id) } else { agency }
}

// Loads a client's inventory, without reading the agency's again.
pub fn Inventory.with_client(take self, member: Member, edit tx: Tx, id: Int) -> Inventory {
  require @owner is :agency

  @extended_to(member, edit tx, :client(id))
}

data StoredMethod is Row { id: Int, account_id: Int, first_id: Int, second_id: Int? }

fn Inventory.extended_to(take self, member: Member, edit tx: Tx, owner: Owner) -> Inventory {
  found = tx.all<Asset>("""
    select asset.id, asset.client_id, asset.name, asset.is_personal, asset.is_lost,
      asset.kind = 'account' as is_account, asset.kind = 'phone' as is_phone,
      asset.kind = 'backup_codes' as is_backup_codes,
      asset.holder_id, staff.name as holder_name, staff.status as holder_status
    from {owner.assets(member)}
    left join {access.staff(member)} on staff.id = asset.holder_id
    order by asset.id
    """)
  for asset in take found { @assets[asset.id] = asset }

  for row in tx.all<StoredMethod>("select * from {owner.methods(member)} order by id") {
    @methods.push(Method {
      id: row.id,
      account: row.account_id,
      first: row.first_id,
      second: row.second_id,
    })
  }

  @owner = owner
  self
}
