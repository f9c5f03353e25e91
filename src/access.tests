// These find each route by themselves, including any that's added later.
import keys
import server/access_test { Customer }
import server/request_search
import server/scenarios
import server/test_db
import ./helpers { admin, line, new_party }

with scenarios
with Keys, keys.KeyChecks = helpers.fake_keys()

// Each table's ids get a range of their own, or one customer's delivery would be taken for
// another's account that has the same number.
const distinct_ids: List<Sql> = [
  "alter sequence organization_id_seq restart with 1001",
  "alter sequence site_id_seq restart with 2001",
  "alter sequence account_id_seq restart with 3001",
  "alter sequence movement_id_seq restart with 4001",
  "alter sequence delivery_id_seq restart with 5001",
  "alter sequence delivery_count_id_seq restart with 6001",
  "alter sequence stocktake_id_seq restart with 7001",
]

fn with_sheets(scene: fn()) {
  helpers.with_server(inserts: distinct_ids, () => {
    _ = helpers.new_item_type("Sheet")
    scene()
  })
}

// A customer is a hotel together with its laundry, since those two rightly share deliveries.
fn set_up_pair(name: Str) -> Customer {
  (hotel, laundry) = (new_party("{name} hotel", "hotel"), new_party("{name} laundry", "laundry"))
  _ = hotel.issue(60, "{name} purchase")
  _ = hotel.reverse(hotel.issue(600, "{name} mistake"))
  _ = hotel.use("{name} use", hotel, 25)
  _ = hotel.wash("{name} wash", hotel, 1)
  for pile in ["clean", "soiled"] {
    _ = hotel.lose("{name} lost {pile}", hotel, 3, pile)
    _ = hotel.find("{name} found {pile}", hotel, 1, pile)
    _ = hotel.condemn("{name} worn {pile}", hotel, 1, pile)
    _ = hotel.clerk.post("/deliveries", hotel.docket("{name} {pile}", laundry, hotel, 2, pile))
  }

  _ = laundry.count(hotel.send(laundry, 2, "{name} settled"), 2)
  _ = laundry.count(hotel.send(laundry, 2, "{name} disputed"), 1)
  _ = hotel.approve(hotel.take_stock("{name} approved", [line(hotel, 25, 20)]).int_at("id"))
  _ = hotel.reject(hotel.take_stock("{name} rejected", [line(hotel, 2)]).int_at("id"))
  _ = hotel.take_stock("{name} open", [line(hotel, 20, 20)])
  _ = hotel.manager.get("/owners/{hotel.id}/balance")

  (managers, clerks) = ([hotel.manager, laundry.manager], [hotel.clerk, laundry.clerk])
  Customer {
    people: [hotel.manager, hotel.clerk, laundry.manager, laundry.clerk],
    staff: [admin()],
    staff_only: ["/accounts/*", "POST /organizations", "POST /sites", "POST /item-types"],
    never_changes: [
      (
        [hotel.clerk],
        "select id, receiver_pieces from delivery where receiver_id = {laundry.id} and receiver_pieces is not null",
      ),
      ([laundry.clerk], "select id, sender_pieces from delivery where sender_id = {hotel.id}"),
      (managers, "select * from delivery_count"),
      (clerks, "select * from circulation"),
      (clerks, "select * from stocktake where status <> 'open'"),
      (clerks, "select site_id, lost, condemned from stock where lost + condemned > 0"),
    ],
  }
}

test "each route keeps customers apart, and each role to its own work" {
  set_time_limit(10m)
  access_test.run(
    with_sheets,
    set_up_pair,
    [
      // The directory is for everyone, and a delivery may be addressed to any site in it.
      :shared_reply("GET /organizations"),
      :shared_reply("GET /sites"),
      :shared_reply("GET /item-types"),
      :shared_input("POST /deliveries", "to_site_id"),
      // A line may name any owner in it. privacy.tests checks that this tells the site nothing.
      :shared_input("POST /stocktakes", "owner_id"),
    ],
    read_rows: test_db.rows,
  )
}

test "no sequence of requests breaks one of the database's rules, or gets a 500" (
  seed: request_search.Seed,
) {
  set_time_limit(10m)
  request_search.run(with_sheets, seed, set_up_pair, requests: 150)
}
