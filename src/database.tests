// These send the database writes that no route would, to see that it refuses them by itself.
import keys
import sql
import server/scenarios
import server/test_db
import ./helpers { hotel_and_laundry, line, with_server }

with scenarios
with Keys, keys.KeyChecks = helpers.fake_keys()

// Returns why a transaction of these statements failed, or none if it committed.
fn refusal(statements: [Sql]) -> Text? {
  with db.Pool = db.new_pool(), db.Db = test_db.of_scene() {
    db.transaction(
      tx => for statement in statements { tx.execute(db.unchecked(statement)) }
    ) catch e {
      return "{e.detail()}"
    }
  }

  none
}

// These match a whole name, since a dropped rule's name may be part of its successor's.
fn violates(constraint: Str, statements: [Sql]) -> Bool {
  refusal(statements) is some(reason) and reason.ends_with("(violates {constraint})")
}

fn breaks(rule: Rule, statements: [Sql]) -> Bool {
  refusal(statements) is some(reason)
    and (reason == "it broke the rule {rule.name}" or reason.ends_with("(violates {rule.name})"))
}

test "the rules that are listed are just those that the database has" {
  with_server(() => {
    // db_rules keeps each rule as some numbered triggers.
    in_force = test_db.rows("""
      select substring(tgname::text from '^st_rule_(.*)_[0-9]+$') from pg_trigger
      where not tgisinternal
      union
      select indexname::text from pg_indexes
      where schemaname = 'public' and indexdef like 'CREATE UNIQUE %'
        and indexname not in (select conname from pg_constraint)
      """)

    names = in_force.map(row => copy (row[0] else panic("a trigger isn't one of db_rules")))
    expect names.sorted() == Rule.all.map(rule => "{rule.name}").sorted()
  })
}

// The hotel has issued 100 sheets. Delivery 1 has settled at 10, and delivery 2, of 20, isn't
// counted yet. Accounts 1 and 2 are the hotel's clerk and manager, and 3 and 4 the laundry's.
fn with_deliveries(scene: fn()) {
  with_server(() => {
    (hotel, laundry) = hotel_and_laundry()
    _ = hotel.issue(100)
    _ = laundry.count(hotel.send(laundry, 10, "first"), 10)
    _ = hotel.send(laundry, 20, "second")
    scene()
  })
}

const delivery_from_no_stock: List<Sql> = [
  """
    insert into delivery (reference, owner_id, item_type_id, condition, from_site_id, to_site_id,
      sender_id, receiver_id, dispatched, sender_pieces, sender_revision)
    values ('third', 1, 1, 'clean', 1, 2, 1, 2, 1, 1, 1)
    """,
  """
    insert into delivery_count (delivery_id, side, revision, pieces, account_id)
    select id, 'sender', 1, 1, 1 from delivery where reference = 'third'
    """,
]

test "the database refuses stock that doesn't add up" {
  with_deliveries(() => {
    expect breaks(:all_linen_adds_up, ["update stock set lost = lost + 1"])
    expect breaks(:all_linen_adds_up, ["delete from stock where site_id = 2"])
    expect breaks(:all_linen_adds_up, ["update circulation set issued = 99"])
    expect breaks(:docket_is_final, ["update delivery set dispatched = 21 where id = 2"])
    expect breaks(:all_linen_adds_up, delivery_from_no_stock)
    expect breaks(:all_linen_adds_up, ["update delivery set set_aside = 1 where id = 2"])
    expect violates("stock_soiled_check", ["update stock set clean = clean + 1, soiled = -1"])
    expect refusal(["update stock set clean = clean - 1, soiled = 1"]) is none
  })
}

test "the database takes a side's figure only from that side's clerk" {
  with_deliveries(() => {
    figure: Sql = "update delivery set receiver_pieces = 19, receiver_revision = 1 where id = 2"
    expect breaks(:figures_were_entered, [figure])
    expect breaks(:figures_were_entered, ["update delivery set sender_pieces = 19 where id = 2"])
    for account in [1, 2, 4] {
      count: Sql = """
        insert into delivery_count (delivery_id, side, revision, pieces, account_id)
        values (2, 'receiver', 1, 19, {account})
        """
      expect breaks(:counted_by_own_clerk, [count, figure])
    }
  })
}

test "the database keeps counts and settled deliveries as they are" {
  with_deliveries(() => {
    expect breaks(:count_is_final, ["update delivery_count set account_id = 2"])
    expect breaks(:settled_is_final, ["update delivery set to_site_id = to_site_id where id = 1"])
  })
}

// The hotel sent delivery 2 as 20 and now says 19. The laundry counted 17 and now says 18.
fn with_corrections(scene: fn()) {
  with_server(() => {
    (hotel, laundry) = hotel_and_laundry()
    _ = hotel.issue(100)
    _ = laundry.count(hotel.send(laundry, 10, "first"), 10)
    id = hotel.send(laundry, 20, "second")
    _ = (laundry.count(id, 17), laundry.count(id, 18, 2), hotel.count(id, 19, 2))
    scene()
  })
}

test "the database keeps the rows by which a repeat is known" {
  with_corrections(() => {
    expect breaks(:count_is_kept, ["delete from delivery_count where pieces = 17"])
    expect breaks(:entry_is_final, ["update movement set reference = 'another'"])
    expect breaks(:entry_is_kept, ["delete from movement"])
    expect breaks(:docket_is_final, ["update delivery set reference = 'another' where id = 2"])
    expect breaks(:docket_is_final, ["update delivery set condition = 'soiled' where id = 2"])

    // A settled delivery is in no sum, so it's only its counts that keep it.
    delivery: Sql = "delete from delivery where id = 1"
    expect violates("delivery_count_delivery_id_fkey", [delivery])
    expect breaks(:count_is_kept, ["delete from delivery_count where delivery_id = 1", delivery])

    // A table that has rules can't be truncated, though that failure names none of them.
    expect refusal(["truncate movement"]) is not none
    expect refusal(["truncate delivery_count"]) is not none
  })
}

test "the database won't bring back a figure that a side has corrected" {
  with_corrections(() => {
    earlier: List<Sql> = [
      "update delivery set sender_pieces = 20, sender_revision = 1 where id = 2",
      "update delivery set receiver_pieces = 17, receiver_revision = 1 where id = 2",
      "update delivery set receiver_pieces = null, receiver_revision = null where id = 2",
    ]

    for statement in earlier { expect breaks(:corrections_stand, [statement]) }
  })
}

fn entry(kind: Str, account: Int, site: Int = 1) -> Sql {
  """
    insert into movement
      (reference, site_id, holder_id, owner_id, item_type_id, kind, condition, pieces, account_id)
    values ({kind}, {site}, {site}, 1, 1, {kind}, 'clean', 1, {account})
    """
}

test "the database takes an entry only from the site's own staff, in the right role" {
  with_deliveries(() => {
    for (kind, allowed) in [
      ("issue", 2),
      ("loss", 2),
      ("condemnation", 2),
      ("find", 2),
      ("use", 1),
      ("wash", 1),
    ] {
      for account in 1..=4 {
        if account == allowed { continue }
        expect breaks(:entered_by_own_staff_or_approver, [entry(kind, account)])
      }

      expect refusal([entry(kind, allowed)]) is none
    }

    // The laundry's manager can't issue the hotel's linen, even at the laundry.
    expect breaks(:entered_by_own_staff_or_approver, [entry("issue", 4, site: 2)])
  })
}

// The hotel has issued 100 sheets, and has two open stocktakes that each count 90.
fn with_stocktakes(scene: fn(helpers.Party)) {
  with_server(() => {
    (hotel, _) = hotel_and_laundry()
    _ = hotel.issue(100)
    for name in ["first", "second"] { _ = hotel.take_stock(name, [line(hotel, 90)]) }
    scene(hotel)
  })
}

fn decision(status: Str, account: Int, id: Int = 1) -> Sql {
  "update stocktake set status = {status}, decided_by = {account} where id = {id}"
}

test "the database takes a stocktake from the site's clerk, and one decision from its manager" {
  with_stocktakes(_ => {
    for account in [2, 3, 4] {
      count: Sql = """
        insert into stocktake (reference, site_id, holder_id, counted_by)
        values ('third', 1, 1, {account})
        """
      expect breaks(:stock_taken_by_own_clerk, [count])
    }

    for account in [1, 3, 4] {
      expect breaks(:decided_once_by_own_manager, [decision("rejected", account)])
    }

    expect refusal([decision("rejected", 2)]) is none
    expect breaks(:decided_once_by_own_manager, [decision("approved", 2)])
    expect breaks(:decided_once_by_own_manager, ["update stocktake set reference = id::text"])
    expect breaks(:line_is_kept, ["delete from stocktake_line"])
  })
}

fn stocktake_entry(kind: Str, account: Int, stocktake: Int) -> Sql {
  """
    insert into movement (stocktake_id, reference, site_id, holder_id, owner_id, item_type_id, kind,
      condition, pieces, account_id)
    values ({stocktake}, 'first', 1, 1, 1, 1, {kind}, 'clean', 1, {account})
    """
}

test "the database takes an approval whole and once, and its entries only from its manager" {
  with_stocktakes(hotel => {
    expect breaks(:approval_is_whole, [decision("approved", 2)])
    first: Sql = "update stocktake_line set lost = 10 where stocktake_id = 1"
    expect breaks(:each_line_is_applied_once, [first])
    expect hotel.approve(1).status() == 200
    expect breaks(:each_line_is_applied_once, [
      "update stocktake_line set lost = 9 where lost = 10",
    ])
    second: Sql = "update stocktake_line set lost = 10 where stocktake_id = 2"
    expect breaks(:one_approval_per_version, [decision("approved", 2, id: 2), second])
    expect breaks(:stocktake_moves_once, [stocktake_entry("loss", 2, 1)])
    for (kind, account, id) in [("use", 1, 1), ("use", 2, 2), ("issue", 2, 1)] {
      expect breaks(:entered_by_own_staff_or_approver, [stocktake_entry(kind, account, id)])
    }

    // Other entries still can't share a reference.
    expect breaks(:entry_reference_chain, [entry("use", 1), entry("use", 1)])
  })
}

test "the database keeps what a stocktake assumed of a delivery that may be corrected" {
  helpers.with_rented_sheets((grand, suds) => {
    _ = (suds.send(grand, 10, "second"), suds.take_stock("May", [line(suds, 390)]))
    expect breaks(:each_assumption_is_final, ["update stocktake_delivery set revision = 2"])
    expect breaks(:assumption_is_kept, ["delete from stocktake_delivery"])
  })
}

// This reverses the first entry of one piece whose kind is `after`, or else says that it freed the
// reference.
fn next_entry(kind: Str, reference: Str, after: Str, account: Int = 2, pieces: Int = 1) -> Sql {
  """
    insert into movement (reference, site_id, holder_id, owner_id, item_type_id, kind, condition,
      pieces, account_id, reverses, freed_by)
    select {reference}, 1, 1, 1, 1, {kind}, 'clean', {pieces}, {account},
      case when {kind == "reversal"} then min(id) end, case when {kind != "reversal"} then min(id) end
    from movement where kind = {after} and pieces = 1
    """
}

test "the database takes one reversal of a whole issue or condemnation, from the site's manager" {
  with_deliveries(() => {
    expect violates("reversal_names_entry", [entry("reversal", 2)])
    for kind in ["issue", "condemnation"] {
      expect refusal([entry(kind, 2)]) is none
      for account in [1, 3, 4] {
        expect breaks(:entered_by_own_staff_or_approver, [
          next_entry("reversal", kind, kind, account),
        ])
      }

      expect breaks(:reversal_matches_entry, [next_entry("reversal", kind, kind, pieces: 2)])
      expect breaks(:reversal_matches_entry, [next_entry("reversal", "another", kind)])
      expect refusal([next_entry("reversal", kind, kind)]) is none
      expect breaks(:reversed_once, [next_entry("reversal", kind, kind)])
    }

    expect breaks(:reversal_matches_entry, [next_entry("reversal", "issue", after: "reversal")])
    for (kind, account) in [("use", 1), ("wash", 1), ("loss", 2), ("find", 2)] {
      reversal = next_entry("reversal", kind, kind)
      expect breaks(:reversal_matches_entry, [entry(kind, account), reversal])
    }
  })
}

test "the database lets a reference be used once more for each reversal under it" {
  with_deliveries(() => {
    expect refusal([entry("issue", 2)]) is none
    expect breaks(:reference_was_freed, [next_entry("loss", "issue", after: "issue")])
    expect refusal([next_entry("reversal", "issue", after: "issue")]) is none
    expect breaks(:entry_reference_chain, [entry("issue", 2)])
    expect breaks(:reference_was_freed, [next_entry("loss", "purchase", after: "reversal")])
    expect refusal([next_entry("loss", "issue", after: "reversal")]) is none
    expect breaks(:entry_reference_chain, [next_entry("find", "issue", after: "reversal")])
  })
}
