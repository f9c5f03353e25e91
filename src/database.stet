// The tables, and the rules that the database keeps whichever route writes to them.
import server/db
import server/idempotency_sql

pub type Migrations {}

// At startup the server runs any of these that it hasn't run before. To change a table, add a step
// at the end, and never edit one that has run.
pub Migrations is db.Schema {
  steps = [
    // Another app has another id, so neither starts on the other's database.
    db.app_id("1c98fd24ba1ec98a"),
    idempotency_sql.create_table,
    db.step(
      "create_organization",
      """
        create table organization (
          id bigserial primary key,
          name text not null unique,
          kind text not null check (kind in ('hotel', 'laundry')))
        """,
    ),
    db.step(
      "create_account",
      """
        create table account (
          id bigserial primary key,
          organization_id bigint not null references organization,
          name text not null,
          role text not null check (role in ('clerk', 'manager')),
          token_hash bytea unique)
        """,
    ),
    db.step(
      "create_site",
      """
        create table site (
          id bigserial primary key,
          organization_id bigint not null references organization,
          name text not null,
          unique (organization_id, name))
        """,
    ),
    db.step(
      "create_item_type",
      "create table item_type (id bigserial primary key, name text not null unique)",
    ),
    db.step(
      "create_stock",
      """
        alter table site add unique (id, organization_id);
        create table circulation (
          owner_id bigint not null references organization,
          item_type_id bigint not null references item_type,
          issued bigint not null check (issued > 0),
          primary key (owner_id, item_type_id));
        create table stock (
          owner_id bigint not null,
          item_type_id bigint not null,
          site_id bigint not null,
          holder_id bigint not null,
          clean bigint not null check (clean >= 0),
          soiled bigint not null check (soiled >= 0),
          lost bigint not null check (lost >= 0),
          condemned bigint not null check (condemned >= 0),
          primary key (owner_id, item_type_id, site_id),
          foreign key (owner_id, item_type_id) references circulation,
          foreign key (site_id, holder_id) references site (id, organization_id));
        create index stock_by_holder on stock (holder_id, owner_id, item_type_id, site_id)
        """,
    ),
    db.step(
      "create_movement",
      """
        create table movement (
          id bigserial primary key,
          reference text not null,
          site_id bigint not null,
          holder_id bigint not null,
          owner_id bigint not null,
          item_type_id bigint not null,
          kind text not null check (kind in ('issue', 'use', 'wash', 'loss', 'condemnation')),
          condition text not null check (condition in ('clean', 'soiled')),
          pieces bigint not null check (pieces > 0),
          account_id bigint not null references account,
          recorded_at timestamptz not null default now(),
          unique (site_id, reference),
          foreign key (owner_id, item_type_id) references circulation,
          foreign key (site_id, holder_id) references site (id, organization_id))
        """,
    ),
    db.step(
      "index_movement",
      """
        create index movement_by_holder on movement (holder_id, id);
        create index movement_by_owner on movement (owner_id, id)
        """,
    ),
  ]
}
