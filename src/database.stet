// The tables, and the rules that the database keeps whichever route writes to them.
import server/db
import server/idempotency_sql

pub type Migrations {}

// At startup the server runs any of these that it hasn't run before. To change a table, add a step
// at the end, and never edit one that has run.
pub Migrations is db.Schema {
  steps = [
    // Another app has another id, so neither starts on the other's database.
    db.app_id("1c98fd24ba1ec98a"),
    idempotency_sql.create_table,
    db.step(
      "create_organization",
      """
        create table organization (
          id bigserial primary key,
          name text not null unique,
          kind text not null check (kind in ('hotel', 'laundry')))
        """,
    ),
    db.step(
      "create_account",
      """
        create table account (
          id bigserial primary key,
          organization_id bigint not null references organization,
          name text not null,
          role text not null check (role in ('clerk', 'manager')),
          token_hash bytea unique)
        """,
    ),
    db.step(
      "create_site",
      """
        create table site (
          id bigserial primary key,
          organization_id bigint not null references organization,
          name text not null,
          unique (organization_id, name))
        """,
    ),
    db.step(
      "create_item_type",
      "create table item_type (id bigserial primary key, name text not null unique)",
    ),
  ]
}
