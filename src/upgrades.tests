// These start today's server on a database that an older release left.
import keys
import sql
import server/db { Schema }
import server/scenarios
import server/test_db
import ./database { Migrations }
import ./main
import ./helpers { Party, expected, figures, is_out_of_date, line, new_staff }

with scenarios
with Keys, keys.KeyChecks = helpers.fake_keys()

// Each is the last release before that change, and had run that many of the migrations. A count is
// "dated" by whatever puts it out of date. The last change also began to expect unsent pieces.
table Release                    | migrations: Int {
  before_set_aside               | 16
  before_stocktakes              | 25
  before_deliveries_dated_counts | 43
  before_reversals               | 47
  before_issues_dated_counts     | 58
}

// The hotel Grand is organization 1, with site 1, and the laundry Suds is 2, with these two sites.
// Accounts 1 and 2 are the hotel's clerk and manager, and 3 and 4 the laundry's.
const plant = 2
const annex = 3

const stored_directory: Sql = """
  with organizations as (
    insert into organization (name, kind) values ('Grand', 'hotel'), ('Suds', 'laundry')
  ), sites as (
    insert into site (organization_id, name) values (1, 'Grand'), (2, 'Plant'), (2, 'Annex')
  ), accounts as (
    insert into account (organization_id, name, role)
    values (1, 'Hana', 'clerk'), (1, 'Max', 'manager'), (2, 'Lee', 'clerk'), (2, 'Mo', 'manager')
  )
  insert into item_type (name) values ('Sheet')
  """

// That release stored the directory and then `rows`. The scene gets Grand and then Suds.
fn after_upgrade(from: Release, rows: [Sql], scene: fn(Party, Party)) {
  var inserts: List<Sql> = [stored_directory]
  inserts.extend(rows)
  test_db.run(main.main, Migrations.steps[..from.migrations], inserts: inserts, () => {
    scene(new_staff(1, 1, "Grand"), new_staff(2, plant, "Suds"))
  })
}

// ## Deliveries

// The hotel has sent 100 sheets, and now says 105. It still has 10.
const stored_higher_figure: Sql = """
  with circulations as (
    insert into circulation values (1, 1, 110)
  ), stocks as (
    insert into stock values (1, 1, 1, 1, 10, 0, 0, 0)
  ), deliveries as (
    insert into delivery (reference, owner_id, item_type_id, condition, from_site_id, to_site_id,
      sender_id, receiver_id, dispatched, sender_pieces, sender_revision)
    values ('docket', 1, 1, 'clean', 1, 2, 1, 2, 100, 105, 2)
  )
  insert into delivery_count (delivery_id, side, revision, pieces, account_id)
  values (1, 'sender', 1, 100, 1), (1, 'sender', 2, 105, 1)
  """

test "a higher figure from before the upgrade settles once its sender has entered it again" {
  after_upgrade(:before_set_aside, [stored_higher_figure], (hotel, laundry) => {
    expect laundry.count(1, 105).text_at("code") == "not_set_aside"
    expect hotel.count(1, 105, 3).int_at("set_aside") == 5
    expect laundry.count(1, 105).text_at("status") == "settled"
    expect hotel.stock_of(hotel) == [5, 0, 0, 0] and laundry.stock_of(hotel) == [105, 0, 0, 0]
  })
}

// ## Entries

// The hotel has issued 100 sheets, and lost 10 of them.
const stored_loss: Sql = """
  with circulations as (
    insert into circulation values (1, 1, 100)
  ), stocks as (
    insert into stock values (1, 1, 1, 1, 90, 0, 10, 0)
  )
  insert into movement
    (reference, site_id, holder_id, owner_id, item_type_id, kind, condition, pieces, account_id)
  values ('gone', 1, 1, 1, 1, 'loss', 'clean', 10, 2)
  """

test "a loss from before there were stocktakes keeps its reference, and its pieces can be found" {
  after_upgrade(:before_stocktakes, [stored_loss], (hotel, _) => {
    repeat = hotel.lose("gone", hotel, 10, "clean")
    expect repeat.int_at("id") == 1 and repeat.json_at("stocktake_id") == "null"
    _ = (hotel.take_stock("gone", [line(hotel, 94)]), hotel.approve(1))
    expect hotel.stock_of(hotel) == [94, 0, 6, 0]
  })
}

test "an issue from before there were reversals can be reversed, and its reference used again" {
  stored_issue: Sql = """
    insert into movement
      (reference, site_id, holder_id, owner_id, item_type_id, kind, condition, pieces, account_id)
    values ('PO-1', 1, 1, 1, 1, 'issue', 'clean', 100, 2)
    """

  after_upgrade(:before_reversals, [stored_loss, stored_issue], (hotel, _) => {
    repeat = hotel.issue(100, "PO-1")
    expect repeat.int_at("id") == 2 and repeat.json_at("reverses") == "null"
    expect hotel.reverse(repeat).text_at("code") == "not_enough_stock"
    _ = hotel.find("never lost", hotel, 10, "clean")
    expect hotel.reverse(repeat).status() == 201 and hotel.issue(90, "PO-1").status() == 201
    expect hotel.balance() == [90, 90, 0, 0, 0]
  })
}

// ## Open stocktakes, and the deliveries that they rested on

// A figure that was entered that many seconds after the stocktakes, or before them if it's
// negative.
data StoredCount { side: Text, pieces: Int, seconds: Int }

fn sent(pieces: Int, seconds: Int) -> StoredCount {
  StoredCount { side: "sender", pieces, seconds }
}

fn got(pieces: Int, seconds: Int) -> StoredCount {
  StoredCount { side: "receiver", pieces, seconds }
}

// The laundry has sent the hotel 100 sheets. Stocktake 1 is the hotel's, and 2 is the laundry's.
// Neither found a difference.
fn stored_delivery(counts: [StoredCount], set_aside: Int) -> Sql {
  senders = counts.filter(it => it.side == "sender").map(it => it.pieces)
  receivers = counts.filter(it => it.side == "receiver").map(it => it.pieces)
  """
    with circulations as (
      insert into circulation values (2, 1, 500)
    ), deliveries as (
      insert into delivery (reference, owner_id, item_type_id, condition, from_site_id, to_site_id,
        sender_id, receiver_id, dispatched, set_aside, sender_pieces, sender_revision,
        receiver_pieces, receiver_revision)
      values ('docket', 2, 1, 'clean', 2, 1, 2, 1, 100, {set_aside}, {senders.last()}, {senders.size},
        {receivers.last()}, nullif({receivers.size}, 0))
      returning case status when 'settled' then 0 else dispatched + set_aside end as provisional
    ), stocks as (
      insert into stock select 2, 1, 2, 2, 500 - provisional, 0, 0, 0 from deliveries
    ), stocktakes as (
      insert into stocktake (reference, site_id, holder_id, counted_by)
      values ('May', 1, 1, 1), ('May', 2, 2, 3)
    ), lines as (
      insert into stocktake_line
      values (1, 1, 1, 2, 1, 0, 0, 0, 0, 0, 0), (2, 2, 2, 2, 1, 0, 0, 0, 0, 0, 0)
    )
    insert into delivery_count (delivery_id, side, revision, pieces, account_id, entered_at)
    select 1, side, row_number() over (partition by side order by seconds), pieces,
      case side when 'sender' then 3 else 1 end, now() + seconds * interval '1 second'
    from unnest(
      {counts.map(it => copy it.side)}::text[], {counts.map(it => it.pieces)}::bigint[],
      {counts.map(it => it.seconds)}::bigint[]
    ) entered (side, pieces, seconds)
    """
}

test "a delivery that was corrected before the upgrade dates the stocktakes that it may have followed" {
  set_time_limit(5m)
  dispatch = sent(100, -900)

  // The counts, what's set aside, and whether the hotel's and the laundry's are out of date.
  cases: List<(List<StoredCount>, Int, (Bool, Bool))> = [
    ([dispatch, got(95, -1), got(93, 1)], 0, (true, false)),
    ([dispatch, got(95, -600), got(93, 1), got(95, 2)], 0, (true, false)),
    ([dispatch, sent(110, 1), sent(100, 2)], 0, (false, true)),
    ([dispatch, sent(110, -600), sent(100, 1)], 0, (false, true)),
    ([dispatch, got(95, -700), sent(97, -600), got(97, 1)], 0, (true, true)),
    ([dispatch, got(95, -1), got(95, 1), sent(95, 2)], 0, (false, true)),
    ([dispatch, got(95, 1), got(100, 2)], 0, (false, false)),
    ([dispatch, got(95, -1), sent(97, 1)], 0, (false, true)),
    ([dispatch, sent(97, -600)], 0, (false, true)),
    ([dispatch, sent(97, -600), sent(100, -61)], 0, (false, false)),
    ([sent(100, 1), sent(110, 2)], 10, (false, false)),
    ([dispatch, got(100, -1)], 0, (false, false)),
    ([dispatch, got(95, -700), got(93, -61), sent(110, -61)], 10, (false, false)),
    ([dispatch, got(95, -700), got(93, -600), sent(93, -61)], 0, (false, false)),
    ([dispatch, sent(110, -600), got(110, 1)], 10, (false, false)),

    // These may have been saved on either side of the stocktakes.
    ([dispatch, got(95, -700), got(93, -30)], 0, (true, false)),
    ([dispatch, sent(110, -30)], 10, (false, true)),
    ([dispatch, sent(97, -600), got(97, -30)], 0, (false, true)),

    // The first 110 may be from before extra pieces were set aside.
    ([dispatch, sent(110, -600), sent(110, 1)], 10, (false, true)),
  ]

  (counts, set_aside, dated) = cases[each(0..cases.size)]
  rows = stored_delivery(counts, set_aside)
  after_upgrade(:before_deliveries_dated_counts, [rows], (grand, suds) => {
    expect (is_out_of_date(grand, 1), is_out_of_date(suds, 2)) == dated
  })
}

test "a delivery that's corrected after the upgrade dates a stocktake from before it" {
  (received, set_aside) = (each(95, 93), each(10, 0))
  rows = stored_delivery([sent(100, -900), sent(110, -600), got(95, -1)], set_aside)
  after_upgrade(:before_deliveries_dated_counts, [rows], (grand, suds) => {
    expect grand.count(1, received, 2).status() == 200 and suds.count(1, 110, 3).status() == 200
    expect is_out_of_date(grand, 1) == (received != 95)
    expect is_out_of_date(suds, 2) == (set_aside != 10)
  })
}

test "a stocktake from before lower figures were expected stands only if it had none to expect" {
  // The sender's later figures, its revision at the count, and whether that's out of date.
  cases: List<(List<StoredCount>, Int, Bool)> = [
    ([sent(90, -600)], 2, true),
    ([sent(90, -600), sent(100, 1)], 2, true),
    ([sent(90, 1), sent(100, 2)], 1, true),
    ([sent(90, -2), sent(100, -1)], 3, false),
    ([sent(100, -1), sent(100, 1)], 2, false),
  ]

  (later, revision, is_dated) = cases[each(0..cases.size)]
  rows: List<Sql> = [
    stored_delivery([sent(100, -900)] + later, 0),
    "insert into stocktake_delivery values (2, 1, 'sender', {revision}, 100)",
  ]

  after_upgrade(:before_issues_dated_counts, rows, (grand, suds) => {
    expect figures(suds.clerk.get("/stocktakes/2"), expected) == [[0, 0]]
    expect is_out_of_date(suds, 2) == is_dated and not is_out_of_date(grand, 1)
  })
}

// ## Open stocktakes, and issues and condemnations

// The plant's stocktake counted 98 sheets, against 100. Each entry has a kind, a site, and how many
// seconds after the count it began. The count saw the first `seen` of them.
fn stored_entries(entries: [(Text, Int, Int)], seen: Int) -> Sql {
  last_loss = entries[..seen].find_last_where(entry => entry.0 == "loss").map(at => at + 1) else 0
  """
    with circulations as (
      insert into circulation values (2, 1, 100)
    ), stocks as (
      insert into stock values (2, 1, 2, 2, 100, 0, 0, 0)
    ), stocktakes as (
      insert into stocktake (reference, site_id, holder_id, counted_by) values ('May', 2, 2, 3)
    ), lines as (
      insert into stocktake_line values (1, 2, 2, 2, 1, 98, 0, 100, 0, {last_loss}, 0)
    )
    insert into movement (reference, site_id, holder_id, owner_id, item_type_id, kind, condition,
      pieces, account_id, recorded_at)
    select position::text, site_id, 2, 2, 1, kind, 'clean', 1, 4, now() + seconds * interval '1 second'
    from unnest(
      {entries.map(it => copy it.0)}::text[], {entries.map(it => it.1)}::bigint[],
      {entries.map(it => it.2)}::bigint[]
    ) with ordinality entered (kind, site_id, seconds, position)
    order by position
    """
}

test "an issue or a condemnation from before the upgrade dates a stocktake that it may have followed" {
  // The entries, how many the count saw, and whether it's out of date.
  cases: List<(List<(Text, Int, Int)>, Int, Bool)> = [
    ([("issue", plant, -900), ("condemnation", plant, -61)], 2, false),
    ([("loss", plant, -900), ("issue", plant, -61), ("issue", annex, 1)], 2, false),
    ([("issue", plant, -900), ("issue", plant, 1)], 1, true),
    ([("issue", plant, -900), ("condemnation", plant, 1)], 1, true),
    ([("issue", plant, -900), ("loss", plant, 1)], 1, true),

    // This may have been saved on either side of the count, unless the count saw a later loss.
    ([("condemnation", plant, -30)], 1, true),
    ([("issue", plant, -900), ("condemnation", plant, -30), ("loss", plant, -20)], 3, false),
  ]

  (entries, seen, is_dated) = cases[each(0..cases.size)]
  after_upgrade(:before_issues_dated_counts, [stored_entries(entries, seen)], (_, suds) => {
    expect is_out_of_date(suds, 1) == is_dated
    expect suds.stock_of(suds) == if is_dated { [100, 0, 0, 0] } else { [98, 0, 2, 0] }
  })
}

test "an issue that's made after the upgrade dates a stocktake from before it" {
  rows = stored_entries([("issue", plant, -900)], 1)
  after_upgrade(:before_issues_dated_counts, [rows], (_, suds) => {
    expect suds.issue(1).status() == 201 and is_out_of_date(suds, 1)
  })
}
