// The tables, and the rules that the database keeps whichever route writes to them.
import server/db
import server/db_rules
import server/idempotency_sql

// The rules and the named unique indexes that are in force once every migration has run. The steps
// below also have some that were later dropped, so database.tests compares this list with a real
// database. Each table's own checks and keys aren't listed, and are in the steps that made it or
// altered it.
pub type Rule =
  // An owner's stock and provisional pieces of each item type add up to what it issued.
  | all_linen_adds_up
  // Each side's figure on a delivery is one of that side's counts.
  | figures_were_entered
  // A count names a clerk of its side.
  | counted_by_own_clerk
  // No count is edited or deleted.
  | count_is_final
  | count_is_kept
  // A side's revision never goes back.
  | corrections_stand
  // What a delivery says was sent is never edited, and nor is any of it once it's settled.
  | docket_is_final
  | settled_is_final
  // An entry names one of its site's staff in the role that may make it, or the manager who
  // approved its stocktake.
  | entered_by_own_staff_or_approver
  // No entry is edited or deleted.
  | entry_is_final
  | entry_is_kept
  // A reversal has the figures of the issue or condemnation that it names, and no entry has two.
  | reversal_matches_entry
  | reversed_once
  // A site's reference takes one entry, and one more after each reversal under it.
  | entry_reference_chain
  | reference_was_freed
  // A stocktake is counted by one of its site's clerks, and decided once by one of its managers.
  | stock_taken_by_own_clerk
  | decided_once_by_own_manager
  // It's approved only if every line has its outcome, and none of its moves is listed twice.
  | approval_is_whole
  | stocktake_moves_once
  // No line is deleted, or edited but to add its outcome once.
  | line_is_kept
  | each_line_is_applied_once
  // Of the lines that counted a site's linen after the same approval, only one is approved.
  | one_approval_per_version
  // A stocktake's baseline for a delivery is never edited or deleted.
  | each_assumption_is_final
  | assumption_is_kept

pub type Migrations {}

// At startup the server runs any of these that it hasn't run before. To change a table, add a step
// at the end, and never edit one that has run. What they call a line's version, and an assumption,
// are now a LinenBaseline and a DeliveryBaseline (stocktakes/baseline.stet).
pub Migrations is db.Schema {
  steps = [
    // Another app has another id, so neither starts on the other's database.
    db.app_id("1c98fd24ba1ec98a"),
    idempotency_sql.create_table,
    db.step(
      "create_organization",
      """
        create table organization (
          id bigserial primary key,
          name text not null unique,
          kind text not null check (kind in ('hotel', 'laundry')))
        """,
    ),
    db.step(
      "create_account",
      """
        create table account (
          id bigserial primary key,
          organization_id bigint not null references organization,
          name text not null,
          role text not null check (role in ('clerk', 'manager')),
          token_hash bytea unique)
        """,
    ),
    db.step(
      "create_site",
      """
        create table site (
          id bigserial primary key,
          organization_id bigint not null references organization,
          name text not null,
          unique (organization_id, name))
        """,
    ),
    db.step(
      "create_item_type",
      "create table item_type (id bigserial primary key, name text not null unique)",
    ),
    db.step(
      "create_stock",
      """
        alter table site add unique (id, organization_id);
        create table circulation (
          owner_id bigint not null references organization,
          item_type_id bigint not null references item_type,
          issued bigint not null check (issued > 0),
          primary key (owner_id, item_type_id));
        create table stock (
          owner_id bigint not null,
          item_type_id bigint not null,
          site_id bigint not null,
          holder_id bigint not null,
          clean bigint not null check (clean >= 0),
          soiled bigint not null check (soiled >= 0),
          lost bigint not null check (lost >= 0),
          condemned bigint not null check (condemned >= 0),
          primary key (owner_id, item_type_id, site_id),
          foreign key (owner_id, item_type_id) references circulation,
          foreign key (site_id, holder_id) references site (id, organization_id));
        create index stock_by_holder on stock (holder_id, owner_id, item_type_id, site_id)
        """,
    ),
    db.step(
      "create_movement",
      """
        create table movement (
          id bigserial primary key,
          reference text not null,
          site_id bigint not null,
          holder_id bigint not null,
          owner_id bigint not null,
          item_type_id bigint not null,
          kind text not null check (kind in ('issue', 'use', 'wash', 'loss', 'condemnation')),
          condition text not null check (condition in ('clean', 'soiled')),
          pieces bigint not null check (pieces > 0),
          account_id bigint not null references account,
          recorded_at timestamptz not null default now(),
          unique (site_id, reference),
          foreign key (owner_id, item_type_id) references circulation,
          foreign key (site_id, holder_id) references site (id, organization_id))
        """,
    ),
    db.step(
      "index_movement",
      """
        create index movement_by_holder on movement (holder_id, id);
        create index movement_by_owner on movement (owner_id, id)
        """,
    ),
    // The status is worked out from the figures, so no write can settle a delivery without them.
    db.step(
      "create_delivery",
      """
        create table delivery (
          id bigserial primary key,
          reference text not null,
          owner_id bigint not null,
          item_type_id bigint not null,
          condition text not null check (condition in ('clean', 'soiled')),
          from_site_id bigint not null,
          to_site_id bigint not null,
          sender_id bigint not null,
          receiver_id bigint not null check (receiver_id <> sender_id),
          dispatched bigint not null check (dispatched > 0),
          dispatched_at timestamptz not null default now(),
          sender_pieces bigint not null check (sender_pieces >= 0),
          sender_revision bigint not null,
          receiver_pieces bigint check (receiver_pieces >= 0),
          receiver_revision bigint,
          status text not null generated always as (case
            when receiver_pieces is null then 'awaiting_count'
            when receiver_pieces = sender_pieces then 'settled'
            else 'disputed' end) stored,
          check (owner_id in (sender_id, receiver_id)),
          check ((receiver_pieces is null) = (receiver_revision is null)),
          unique (from_site_id, reference),
          foreign key (owner_id, item_type_id) references circulation,
          foreign key (from_site_id, sender_id) references site (id, organization_id),
          foreign key (to_site_id, receiver_id) references site (id, organization_id));
        create index delivery_by_sender on delivery (sender_id, id);
        create index delivery_by_receiver on delivery (receiver_id, id);
        create index provisional_delivery on delivery (owner_id, item_type_id)
          where status <> 'settled'
        """,
    ),
    db.step(
      "create_delivery_count",
      """
        create table delivery_count (
          id bigserial primary key,
          delivery_id bigint not null references delivery,
          side text not null check (side in ('sender', 'receiver')),
          revision bigint not null check (revision > 0),
          pieces bigint not null check (pieces >= 0),
          account_id bigint not null references account,
          entered_at timestamptz not null default now(),
          unique (delivery_id, side, revision))
        """,
    ),

    // No request should be able to break one of these. If one does, it's rolled back with a 500.
    db_rules.always(
      "linen_adds_up",
      "circulation",
      """
        issued = (
          select coalesce(sum(clean + soiled + lost + condemned), 0) from stock
          where owner_id = circulation.owner_id and item_type_id = circulation.item_type_id
        ) + (
          select coalesce(sum(dispatched), 0) from delivery
          where owner_id = circulation.owner_id and item_type_id = circulation.item_type_id
            and status <> 'settled'
        )
        """,
    ),
    db_rules.always(
      "figures_were_entered",
      "delivery",
      """
        exists (
          select 1 from delivery_count
          where delivery_id = delivery.id and side = 'sender'
            and revision = delivery.sender_revision and pieces = delivery.sender_pieces
        ) and (receiver_pieces is null or exists (
          select 1 from delivery_count
          where delivery_id = delivery.id and side = 'receiver'
            and revision = delivery.receiver_revision and pieces = delivery.receiver_pieces
        ))
        """,
    ),
    db_rules.on_insert(
      "counted_by_own_clerk",
      "delivery_count",
      """
        exists (
          select 1 from delivery, account
          where delivery.id = new.delivery_id and account.id = new.account_id
            and account.role = 'clerk'
            and account.organization_id =
              case new.side when 'sender' then delivery.sender_id else delivery.receiver_id end
        )
        """,
    ),
    db_rules.on_update("count_is_final", "delivery_count", "false"),
    db_rules.on_update("settled_is_final", "delivery", "old.status <> 'settled'"),

    // A request is known to be a repeat by the rows that it left, so those have to stay as they
    // are.
    db_rules.on_delete("count_is_kept", "delivery_count", "false"),
    db_rules.on_update("entry_is_final", "movement", "false"),
    db_rules.on_delete("entry_is_kept", "movement", "false"),
    db_rules.on_update(
      "docket_is_final",
      "delivery",
      """
        (new.reference, new.owner_id, new.item_type_id, new.condition, new.from_site_id,
          new.to_site_id, new.dispatched, new.dispatched_at)
        = (old.reference, old.owner_id, old.item_type_id, old.condition, old.from_site_id,
          old.to_site_id, old.dispatched, old.dispatched_at)
        """,
    ),
    db_rules.on_update(
      "corrections_stand",
      "delivery",
      """
        new.sender_revision >= old.sender_revision
          and coalesce(new.receiver_revision, 0) >= coalesce(old.receiver_revision, 0)
        """,
    ),
    db_rules.on_insert(
      "entered_by_own_staff",
      "movement",
      """
        (new.kind <> 'issue' or new.owner_id = new.holder_id) and exists (
          select 1 from account
          where account.id = new.account_id and account.organization_id = new.holder_id
            and account.role = case when new.kind in ('use', 'wash') then 'clerk' else 'manager' end
        )
        """,
    ),

    // An older build would leave these pieces out of a balance, so it mustn't start.
    db.step(
      "add_set_aside",
      "alter table delivery add column set_aside bigint not null default 0 check (set_aside >= 0)",
    ).block_rollback(),
    db_rules.always(
      "all_linen_adds_up",
      "circulation",
      """
        issued = (
          select coalesce(sum(clean + soiled + lost + condemned), 0) from stock
          where owner_id = circulation.owner_id and item_type_id = circulation.item_type_id
        ) + (
          select coalesce(sum(dispatched + set_aside), 0) from delivery
          where owner_id = circulation.owner_id and item_type_id = circulation.item_type_id
            and status <> 'settled'
        )
        """,
    ),
    db_rules.drop("linen_adds_up"),

    // An older build can't list an entry of this kind, so it mustn't start.
    db.step(
      "allow_finds",
      """
        alter table movement drop constraint movement_kind_check,
          add constraint movement_kind_check
            check (kind in ('issue', 'use', 'wash', 'loss', 'condemnation', 'find')) not valid
        """,
    ).block_rollback(),
    db.step("validate_kinds", "alter table movement validate constraint movement_kind_check"),

    // A line may name linen that was never issued, so it doesn't refer to the circulation.
    db.step(
      "create_stocktake",
      """
        create table stocktake (
          id bigserial primary key,
          reference text not null,
          site_id bigint not null,
          holder_id bigint not null,
          counted_by bigint not null references account,
          counted_at timestamptz not null default now(),
          status text not null default 'open' check (status in ('open', 'approved', 'rejected')),
          unique (site_id, reference),
          unique (id, site_id, holder_id),
          foreign key (site_id, holder_id) references site (id, organization_id));
        create table stocktake_line (
          stocktake_id bigint not null,
          site_id bigint not null,
          holder_id bigint not null,
          owner_id bigint not null references organization,
          item_type_id bigint not null references item_type,
          clean bigint not null check (clean >= 0),
          soiled bigint not null check (soiled >= 0),
          expected_clean bigint not null check (expected_clean >= 0),
          expected_soiled bigint not null check (expected_soiled >= 0),
          last_entry_id bigint not null,
          approvals bigint not null,
          lost bigint check (lost >= 0),
          found bigint check (found >= 0),
          unexplained bigint check (unexplained >= 0),
          primary key (stocktake_id, owner_id, item_type_id),
          foreign key (stocktake_id, site_id, holder_id) references stocktake (id, site_id, holder_id))
        """,
    ),
    db.step(
      "index_stocktake",
      """
        create index stocktake_by_holder on stocktake (holder_id, id);
        create index line_by_owner on stocktake_line (owner_id, stocktake_id)
        """,
    ),
    db.step(
      "add_decided_by",
      """
        alter table stocktake add column decided_by bigint references account,
          add check ((status = 'open') = (decided_by is null))
        """,
    ),
    db_rules.on_insert(
      "stock_taken_by_own_clerk",
      "stocktake",
      """
        new.status = 'open' and exists (
          select 1 from account
          where account.id = new.counted_by and account.organization_id = new.holder_id
            and account.role = 'clerk'
        )
        """,
    ),
    db_rules.on_update(
      "decided_once_by_own_manager",
      "stocktake",
      """
        old.status = 'open'
          and (new.reference, new.counted_by, new.counted_at)
            = (old.reference, old.counted_by, old.counted_at)
          and exists (
            select 1 from account
            where account.id = new.decided_by and account.organization_id = new.holder_id
              and account.role = 'manager'
          )
        """,
    ),
    db_rules.on_delete("line_is_kept", "stocktake_line", "false"),

    // An older build would take a stocktake's entry for one that has used up its reference.
    db.step(
      "add_stocktake_id",
      "alter table movement add column stocktake_id bigint references stocktake",
    ).block_rollback(),
    db.step(
      "index_entry_reference",
      """
        create unique index concurrently if not exists entry_reference
        on movement (site_id, reference) where stocktake_id is null
        """,
    ),
    db.step(
      "index_stocktake_move",
      """
        create unique index concurrently if not exists stocktake_moves_once
        on movement (stocktake_id, owner_id, item_type_id, kind, condition)
        where stocktake_id is not null
        """,
    ),
    db.step(
      "share_stocktake_reference",
      "alter table movement drop constraint movement_site_id_reference_key",
    ),

    // A use or a wash is a clerk's, unless it comes of a manager's approval.
    db_rules.on_insert(
      "entered_by_own_staff_or_approver",
      "movement",
      """
        case when new.stocktake_id is null then
          (new.kind <> 'issue' or new.owner_id = new.holder_id) and exists (
            select 1 from account
            where account.id = new.account_id and account.organization_id = new.holder_id
              and account.role = case when new.kind in ('use', 'wash') then 'clerk' else 'manager' end
          )
        else
          new.kind in ('use', 'wash', 'loss', 'find') and exists (
            select 1 from stocktake
            where stocktake.id = new.stocktake_id and stocktake.site_id = new.site_id
              and stocktake.status = 'approved' and stocktake.decided_by = new.account_id
          )
        end
        """,
    ),
    db_rules.drop("entered_by_own_staff"),
    db_rules.on_update(
      "line_is_applied_once",
      "stocktake_line",
      """
        old.lost is null
          and (new.stocktake_id, new.owner_id, new.item_type_id, new.clean, new.soiled,
            new.expected_clean, new.expected_soiled, new.last_entry_id, new.approvals)
          = (old.stocktake_id, old.owner_id, old.item_type_id, old.clean, old.soiled,
            old.expected_clean, old.expected_soiled, old.last_entry_id, old.approvals)
          and exists (select 1 from stocktake where id = new.stocktake_id and status = 'approved')
        """,
    ),
    db_rules.on_update(
      "approval_is_whole",
      "stocktake",
      """
        new.status <> 'approved'
          or not exists (select 1 from stocktake_line where stocktake_id = new.id and lost is null)
        """,
    ),

    // These find a line's version. Of the lines that were counted at one version, only one can ever
    // be approved.
    db.step(
      "index_approved_line",
      """
        create unique index one_approval_per_version
        on stocktake_line (site_id, owner_id, item_type_id, approvals) where lost is not null
        """,
    ),
    db.step(
      "index_loss_and_find",
      """
        create index concurrently if not exists loss_or_find
        on movement (site_id, owner_id, item_type_id, id) where kind in ('loss', 'find')
        """,
    ),

    // An older build would neither store these rows nor look at them, so it mustn't start. There's
    // no foreign key to the delivery, which is never deleted, so that a stocktake locks none.
    db.step(
      "create_stocktake_delivery",
      """
        create table stocktake_delivery (
          stocktake_id bigint not null references stocktake,
          delivery_id bigint not null,
          side text not null check (side in ('sender', 'receiver')),
          revision bigint not null check (revision > 0),
          pieces bigint not null check (pieces >= 0),
          primary key (stocktake_id, delivery_id))
        """,
    ).block_rollback(),
    db_rules.on_update("assumption_is_final", "stocktake_delivery", "false"),
    db_rules.on_delete("assumption_is_kept", "stocktake_delivery", "false"),

    // For a stocktake that's already open there are only times to go by, and each is when a request
    // began. One may run for 30 s, so a correction is only known to have come first if it's a
    // minute older. Nor is it stored whether a sender's higher figure was set aside, unless it's
    // the latest. So this assumes the last figure that's certain, and any other counts as a later
    // one.
    db.step(
      "fill_stocktake_delivery",
      """
        insert into stocktake_delivery (stocktake_id, delivery_id, side, revision, pieces)
        select distinct on (stocktake.id, delivery.id)
          stocktake.id, delivery.id, figure.side, figure.revision,
          case when figure.side = 'receiver' then figure.pieces
            when figure.revision = sender_revision then dispatched + set_aside
            else dispatched end
        from stocktake
        join stocktake_line on stocktake_id = stocktake.id
        join delivery using (owner_id, item_type_id)
        join delivery_count figure on figure.delivery_id = delivery.id
        where stocktake.status = 'open'
          and stocktake.site_id = case figure.side when 'sender' then from_site_id else to_site_id end
          and figure.entered_at <= counted_at
          and (figure.revision = 1 or figure.entered_at < counted_at - interval '1 minute')
          and (figure.side = 'receiver' or figure.pieces <= dispatched
            or figure.revision = sender_revision)
          and (delivery.status <> 'settled' or exists (
            select 1 from delivery_count
            where delivery_id = delivery.id and entered_at >= counted_at - interval '1 minute'
          ))
        order by stocktake.id, delivery.id, figure.revision desc
        """,
    ),

    // An older build can't list a reversal, so it mustn't start.
    db.step(
      "allow_reversals",
      """
        alter table movement add column reverses bigint,
          add constraint movement_reverses_fkey foreign key (reverses) references movement not valid,
          add constraint reversal_names_entry
            check ((kind = 'reversal') = (reverses is not null)) not valid,
          drop constraint movement_kind_check,
          add constraint movement_kind_check
            check (kind in ('issue', 'use', 'wash', 'loss', 'condemnation', 'find', 'reversal'))
            not valid
        """,
    ).block_rollback(),
    db.step(
      "validate_reversals",
      """
        alter table movement validate constraint movement_reverses_fkey,
          validate constraint reversal_names_entry, validate constraint movement_kind_check
        """,
    ),
    db.step(
      "index_reversal",
      """
        create unique index concurrently if not exists reversed_once
        on movement (reverses) where reverses is not null
        """,
    ),
    db_rules.on_insert(
      "reversal_matches_entry",
      "movement",
      """
        new.reverses is null or exists (
          select 1 from movement mistaken
          where mistaken.id = new.reverses and mistaken.kind in ('issue', 'condemnation')
            and (mistaken.reference, mistaken.site_id, mistaken.owner_id, mistaken.item_type_id,
              mistaken.condition, mistaken.pieces)
            = (new.reference, new.site_id, new.owner_id, new.item_type_id, new.condition, new.pieces)
        )
        """,
    ),

    // A site's entries under one reference make a chain: an entry, its reversal, an entry that was
    // `freed_by` that, and so on. The index lets it neither start twice nor fork, so only the last
    // can be an entry that isn't reversed.
    db.step("add_freed_by", "alter table movement add column freed_by bigint references movement"),
    db_rules.on_insert(
      "reference_was_freed",
      "movement",
      """
        new.freed_by is null or exists (
          select 1 from movement reversal
          where reversal.id = new.freed_by and reversal.kind = 'reversal'
            and reversal.site_id = new.site_id and reversal.reference = new.reference
        )
        """,
    ),
    db.step(
      "index_reference_chain",
      """
        create unique index concurrently if not exists entry_reference_chain
        on movement (site_id, reference, coalesce(reverses, freed_by, 0)) where stocktake_id is null
        """,
    ),
    db.step("drop_entry_reference", "drop index concurrently if exists entry_reference"),

    // Reversing an item's only issue leaves its row, with none issued.
    db.step(
      "allow_none_issued",
      """
        alter table circulation drop constraint circulation_issued_check,
          add constraint circulation_issued_check check (issued >= 0)
        """,
    ),

    // A reversal changes a line's version too.
    db.step(
      "index_dating_entry",
      """
        create index concurrently if not exists loss_find_or_reversal
        on movement (site_id, owner_id, item_type_id, id) where kind in ('loss', 'find', 'reversal')
        """,
    ),
    db.step("drop_loss_or_find", "drop index concurrently if exists loss_or_find"),

    // So do an issue and a condemnation.
    db.step(
      "index_managers_entry",
      """
        create index concurrently if not exists dating_entry
        on movement (site_id, owner_id, item_type_id, id) where kind not in ('use', 'wash')
        """,
    ),
    db.step(
      "drop_loss_find_or_reversal",
      "drop index concurrently if exists loss_find_or_reversal",
    ),

    // An open line's version left those two out, so it takes in any that's known to have come
    // before the count: one that began a minute earlier, as above. Any other with a higher id puts
    // it out of date. An older build would misread these versions, so it mustn't start.
    db_rules.drop("line_is_applied_once").block_rollback(),
    db.step(
      "update_open_versions",
      """
        update stocktake_line line
        set last_entry_id = greatest(line.last_entry_id, (
          select max(movement.id) from movement
          where movement.site_id = line.site_id and movement.owner_id = line.owner_id
            and movement.item_type_id = line.item_type_id and kind in ('issue', 'condemnation')
            and recorded_at < counted_at - interval '1 minute'
        ))
        from stocktake where stocktake.id = line.stocktake_id and stocktake.status = 'open'
        """,
    ),
    db_rules.on_update(
      "each_line_is_applied_once",
      "stocktake_line",
      """
        old.lost is null
          and (new.stocktake_id, new.owner_id, new.item_type_id, new.clean, new.soiled,
            new.expected_clean, new.expected_soiled, new.last_entry_id, new.approvals)
          = (old.stocktake_id, old.owner_id, old.item_type_id, old.clean, old.soiled,
            old.expected_clean, old.expected_soiled, old.last_entry_id, old.approvals)
          and exists (select 1 from stocktake where id = new.stocktake_id and status = 'approved')
        """,
    ),

    // An open stocktake expected nothing of a sender's lower figure, just as if that had still been
    // its first. So the lower one counts as a later figure, which puts it out of date. An older
    // build would store more of those, so it mustn't start.
    db_rules.drop("assumption_is_final").block_rollback(),
    db.step(
      "date_lowered_figures",
      """
        update stocktake_delivery assumed set revision = 1
        from stocktake, delivery, delivery_count figure
        where stocktake.id = assumed.stocktake_id and stocktake.status = 'open'
          and delivery.id = assumed.delivery_id and assumed.side = 'sender'
          and figure.delivery_id = assumed.delivery_id and figure.side = assumed.side
          and figure.revision = assumed.revision and figure.pieces < delivery.dispatched
        """,
    ),
    db_rules.on_update("each_assumption_is_final", "stocktake_delivery", "false"),
  ]
}
