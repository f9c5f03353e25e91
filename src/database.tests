// These send the database writes that no route would, to see that it refuses them by itself.
import keys
import sql
import server/scenarios
import server/test_db
import ./helpers { hotel_and_laundry, with_server }

with scenarios
with Keys, keys.KeyChecks = helpers.fake_keys()

// Returns why a transaction of these statements failed, or none if it committed.
fn refusal(statements: [Sql]) -> Text? {
  with db.Pool = db.new_pool(), db.Db = test_db.of_scene() {
    db.transaction(
      tx => for statement in statements { tx.execute(db.unchecked(statement)) }
    ) catch e {
      return "{e.detail()}"
    }
  }

  none
}

fn breaks(rule: Str, statements: [Sql]) -> Bool {
  refusal(statements) is some(reason) and reason.contains(rule)
}

// The hotel has issued 100 sheets. Delivery 1 has settled at 10, and delivery 2, of 20, isn't
// counted yet. Accounts 1 and 2 are the hotel's clerk and manager, and 3 and 4 the laundry's.
fn with_deliveries(scene: fn()) {
  with_server(() => {
    (hotel, laundry) = hotel_and_laundry()
    _ = hotel.issue(100)
    _ = laundry.count(hotel.send(laundry, 10, "first"), 10)
    _ = hotel.send(laundry, 20, "second")
    scene()
  })
}

test "the database refuses stock that doesn't add up" {
  with_deliveries(() => {
    expect breaks("linen_adds_up", ["update stock set lost = lost + 1"])
    expect breaks("linen_adds_up", ["delete from stock where site_id = 2"])
    expect breaks("linen_adds_up", ["update circulation set issued = 99"])
    expect breaks("linen_adds_up", ["update delivery set dispatched = 21 where id = 2"])
    expect breaks("stock_soiled_check", ["update stock set clean = clean + 1, soiled = -1"])
    expect refusal(["update stock set clean = clean - 1, soiled = 1"]) is none
  })
}

test "the database takes a side's figure only from that side's clerk" {
  with_deliveries(() => {
    figure: Sql = "update delivery set receiver_pieces = 19, receiver_revision = 1 where id = 2"
    expect breaks("figures_were_entered", [figure])
    expect breaks("figures_were_entered", ["update delivery set sender_pieces = 19 where id = 2"])
    for account in [1, 2, 4] {
      count: Sql = """
        insert into delivery_count (delivery_id, side, revision, pieces, account_id)
        values (2, 'receiver', 1, 19, {account})
        """
      expect breaks("counted_by_own_clerk", [count, figure])
    }
  })
}

test "the database keeps counts and settled deliveries as they are" {
  with_deliveries(() => {
    expect breaks("count_is_final", ["update delivery_count set account_id = 2"])
    expect breaks("settled_is_final", ["update delivery set to_site_id = to_site_id where id = 1"])
  })
}
