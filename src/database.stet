// The tables.
import server/db
import server/idempotency_sql

pub type Migrations {}

// At startup the server runs any of these that it hasn't run before. To change a table, add a step
// at the end, and never edit one that has run.
pub Migrations is db.Schema {
  steps = [
    db.app_id("be9cc7a16c21960e"),
    idempotency_sql.create_table,
    db.step(
      "create_staff",
      """
        create table staff (
          id bigserial primary key,
          name text not null,
          role text not null check (role in ('assistant', 'manager')),
          status text not null default 'active' check (status in ('active', 'leaving', 'left')),
          token_hash bytea unique,
          constraint no_token_once_left check (status <> 'left' or token_hash is null));
        insert into staff (name, role) values ('admin', 'manager')
        """,
    ),
    db.step("create_client", "create table client (id bigserial primary key, name text not null)"),

    // An asset is a device or an account. It's the agency's if it has no client_id, and a device
    // with no holder_id is with its client.
    db.step(
      "create_asset",
      """
        create table asset (
          id bigserial primary key,
          client_id bigint references client,
          name text not null,
          kind text not null
            check (kind in ('account', 'phone', 'security_key', 'backup_codes', 'other')),
          holder_id bigint references staff,
          is_personal boolean not null default false,
          is_lost boolean not null default false,
          constraint only_devices_are_held
            check (kind <> 'account' or (holder_id is null and not is_personal and not is_lost)),
          constraint device_has_holder
            check (kind = 'account' or holder_id is not null or client_id is not null),
          constraint personal_is_not_clients check (client_id is null or not is_personal));
        create index asset_by_owner on asset (client_id, id);
        create unique index asset_name on asset (coalesce(client_id, 0), lower(name))
        """,
    ),
  ]
}
