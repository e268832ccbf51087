// The tables.
import server/db
import server/idempotency_sql

pub type Migrations {}

// At startup the server runs any of these that it hasn't run before. To change a table, add a step
// at the end, and never edit one that has run.
pub Migrations is db.Schema {
  steps = [
    db.app_id("be9cc7a16c21960e"),
    idempotency_sql.create_table,
    db.step(
      "create_staff",
      """
        create table staff (
          id bigserial primary key,
          name text not null,
          role text not null check (role in ('assistant', 'manager')),
          status text not null default 'active' check (status in ('active', 'leaving', 'left')),
          token_hash bytea unique,
          constraint no_token_once_left check (status <> 'left' or token_hash is null));
        insert into staff (name, role) values ('admin', 'manager')
        """,
    ),
    db.step("create_client", "create table client (id bigserial primary key, name text not null)"),
  ]
}
