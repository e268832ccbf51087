// The tables.
import server/db
import server/db_rules
import server/idempotency_sql

pub type Migrations {}

// At startup the server runs any of these that it hasn't run before. To change a table, add a step
// at the end, and never edit one that has run.
pub Migrations is db.Schema {
  steps = [
    db.app_id("be9cc7a16c21960e"),
    idempotency_sql.create_table,
    db.step(
      "create_staff",
      """
        create table staff (
          id bigserial primary key,
          name text not null,
          role text not null check (role in ('assistant', 'manager')),
          status text not null default 'active' check (status in ('active', 'leaving', 'left')),
          token_hash bytea unique,
          constraint no_token_once_left check (status <> 'left' or token_hash is null));
        insert into staff (name, role) values ('admin', 'manager')
        """,
    ),
    db.step("create_client", "create table client (id bigserial primary key, name text not null)"),

    // An asset is a device or an account. It's the agency's if it has no client_id, and a device
    // with no holder_id is with its client.
    db.step(
      "create_asset",
      """
        create table asset (
          id bigserial primary key,
          client_id bigint references client,
          name text not null,
          kind text not null
            check (kind in ('account', 'phone', 'security_key', 'backup_codes', 'other')),
          holder_id bigint references staff,
          is_personal boolean not null default false,
          is_lost boolean not null default false,
          constraint only_devices_are_held
            check (kind <> 'account' or (holder_id is null and not is_personal and not is_lost)),
          constraint device_has_holder
            check (kind = 'account' or holder_id is not null or client_id is not null),
          constraint personal_is_not_clients check (client_id is null or not is_personal));
        create index asset_by_owner on asset (client_id, id);
        create unique index asset_name on asset (coalesce(client_id, 0), lower(name))
        """,
    ),

    // A method's client_id is its account's. Its needs are in order, so that it has one spelling.
    db.step(
      "create_method",
      """
        create table method (
          id bigserial primary key,
          client_id bigint references client,
          account_id bigint not null references asset on delete cascade,
          first_id bigint not null references asset,
          second_id bigint references asset,
          constraint needs_in_order check (first_id < second_id));
        create unique index method_once on method (account_id, first_id, coalesce(second_id, 0));
        create index method_by_owner on method (client_id, id);
        create index method_by_first on method (first_id);
        create index method_by_second on method (second_id)
        """,
    ),

    // This is what lets each client's list be worked out, and followed, apart from the others'.
    db_rules.always(
      "method_keeps_to_its_owner",
      "method",
      """
        exists (select 1 from asset where asset.id = method.account_id
          and asset.kind = 'account' and asset.client_id is not distinct from method.client_id)
        and not exists (select 1 from asset where asset.id = method.first_id
          and asset.client_id is not null and asset.client_id is distinct from method.client_id)
        and not exists (select 1 from asset where asset.id = method.second_id
          and asset.client_id is not null and asset.client_id is distinct from method.client_id)
        """,
    ),

    // The ids of the managers who could have seen a person's token. Older tokens count as issued by
    // the admin. An older build wouldn't keep this up to date, so it must not start.
    db.step(
      "add_token_known_to",
      "alter table staff add column token_known_to bigint[] not null default array[1]",
    ).block_rollback(),
    db_rules.on_update(
      "leaver_knows_no_token",
      "staff",
      """
        new.status <> 'left' or not exists (select 1 from staff
          where token_hash is not null and new.id = any(token_known_to))
        """,
    ),
    db_rules.on_update(
      "device_keeps_its_owner",
      "asset",
      "old.kind = 'account' or new.client_id is not distinct from old.client_id",
    ),
  ]
}
