// What the scenes share. They run the real server beside an empty database, on a simulated network
// and clock.
import json
import keys { FakeKeys }
import sql
import tasks
import server/db { Schema }
import server/scenarios { Reply, TestClient, as_user, wait }
import server/test_db
import ./database
import ./main

const admin_token: Str = "the admin's token for tests"

// The test database accepts any client, so its password is empty.
pub fn fake_keys() -> FakeKeys {
  FakeKeys.with_keys([("DATABASE_URL", "".bytes), ("ADMIN_TOKEN", admin_token.bytes)])
}

pub fn with_server(inserts: [Sql] = [], scene: fn()) {
  test_db.run(main.main, database.Migrations.steps, inserts: inserts, scene)
}

pub fn with_token(name: Str, token: Str) -> TestClient {
  as_user(name).with_header("authorization", "Bearer {token}")
}

pub fn admin() -> TestClient { with_token("admin", admin_token) }

// Follows a list's `next` to its end.
pub fn pages_of(client: TestClient, path: Str, limit: Int) -> List<Reply> {
  var pages = List<Reply>(), after = ""
  loop {
    page = client.get("{path}?limit={limit}&after={after}")
    pages.push(page)
    after = json.parse(page.body).at("next").opt_text() else return pages
  }
}

// Where each of a list's items is in its reply, such as "items.0".
pub fn item_paths(list: Reply) -> List<Text> {
  List.filled_by(list.int_at("items.size"), at => "items.{at}")
}

// That number from each of a list's items.
pub fn column(list: Reply, name: Str) -> List<Int> {
  item_paths(list).map(item => list.int_at("{item}.{name}"))
}

// Those fields of each of a list's items, with spaces between them, such as "loss 8 clean".
pub fn summaries(list: Reply, names: [Text]) -> List<Text> {
  item_paths(list).map(item => names.map(name => list.text_at("{item}.{name}")).join(" "))
}

pub fn new_organization(name: Str, kind: Str) -> Int {
  body = json.object().put("name", name).put("kind", kind).finish()
  admin().post("/organizations", body).int_at("id")
}

pub fn new_member(organization_id: Int, name: Str, role: Str) -> TestClient {
  body = json.object().put("organization_id", organization_id).put("name", name).put("role", role)
  id = admin().post("/accounts", body.finish()).int_at("id")
  with_token(name, admin().post("/accounts/{id}/token", "").text_at("token"))
}

pub fn new_site(organization_id: Int, name: Str) -> Int {
  body = json.object().put("organization_id", organization_id).put("name", name).finish()
  admin().post("/sites", body).int_at("id")
}

pub fn new_item_type(name: Str) -> Int {
  admin().post("/item-types", json.object().put("name", name).finish()).int_at("id")
}

// A hotel or a laundry with one site, one clerk and one manager. Its helpers are about sheets at
// that site, unless a test sets other ids.
pub data Party {
  id: Int,
  site: Int,
  item_type: Int = sheet,
  clerk: TestClient,
  manager: TestClient,
}

pub fn new_party(name: Str, kind: Str) -> Party {
  id = new_organization(name, kind)
  new_staff(id, new_site(id, "{name} main"), name)
}

pub fn new_staff(id: Int, site: Int, name: Str) -> Party {
  Party {
    id,
    site,
    clerk: new_member(id, "{name} clerk", "clerk"),
    manager: new_member(id, "{name} manager", "manager"),
  }
}

// The id of the item type that `hotel_and_laundry` adds.
pub const sheet = 1

pub fn hotel_and_laundry() -> (Party, Party) {
  expect new_item_type("Sheet") == sheet
  (new_party("Grand", "hotel"), new_party("Suds", "laundry"))
}

// The body of a movement of `owner`'s sheets at this party's site.
pub fn Party.entry(
  self,
  reference: Str,
  owner: Party,
  pieces: Int,
  condition: Str? = none,
) -> Text {
  var body = json.object()
    .put("reference", reference)
    .put("site_id", @site)
    .put("owner_id", owner.id)
    .put("item_type_id", @item_type)
    .put("pieces", pieces)
  if condition is some(name) { body = body.put("condition", name) }
  body.finish()
}

pub fn Party.issue(self, pieces: Int, reference: Str = "purchase") -> Reply {
  @manager.post("/issues", @entry(reference, self, pieces))
}

pub fn Party.use(self, reference: Str, owner: Party, pieces: Int) -> Reply {
  @clerk.post("/uses", @entry(reference, owner, pieces))
}

pub fn Party.wash(self, reference: Str, owner: Party, pieces: Int) -> Reply {
  @clerk.post("/washes", @entry(reference, owner, pieces))
}

pub fn Party.lose(self, reference: Str, owner: Party, pieces: Int, condition: Str) -> Reply {
  @manager.post("/losses", @entry(reference, owner, pieces, condition))
}

pub fn Party.find(self, reference: Str, owner: Party, pieces: Int, condition: Str) -> Reply {
  @manager.post("/finds", @entry(reference, owner, pieces, condition))
}

pub fn Party.condemn(self, reference: Str, owner: Party, pieces: Int, condition: Str) -> Reply {
  @manager.post("/condemnations", @entry(reference, owner, pieces, condition))
}

// Reverses the entry that's in that reply.
pub fn Party.reverse(self, entry: Reply) -> Reply {
  @manager.post("/movements/{entry.int_at("id")}/reversal", "\{}")
}

// The clean, soiled, lost and condemned sheets of `owner`'s that are at this party's site.
pub fn Party.stock_of(self, owner: Party) -> List<Int> {
  reply = @clerk.get("/stock?site_id={@site}&owner_id={owner.id}&item_type_id={@item_type}")
  if reply.int_at("items.size") == 0 { return [0, 0, 0, 0] }
  ["clean", "soiled", "lost", "condemned"].map(pile => reply.int_at("items.0.{pile}"))
}

// The body of a delivery of `owner`'s sheets from this party's site.
pub fn Party.docket(
  self,
  reference: Str,
  to: Party,
  owner: Party,
  pieces: Int,
  condition: Str = "clean",
) -> Text {
  json.object()
    .put("reference", reference)
    .put("owner_id", owner.id)
    .put("item_type_id", @item_type)
    .put("condition", condition)
    .put("from_site_id", @site)
    .put("to_site_id", to.site)
    .put("pieces", pieces)
    .finish()
}

// Sends the party's own clean sheets, and returns the delivery's id.
pub fn Party.send(self, to: Party, pieces: Int, reference: Str = "docket") -> Int {
  @clerk.post("/deliveries", @docket(reference, to, self, pieces)).int_at("id")
}

// The laundry Suds has issued 500 sheets under PO-1, and delivered 100 of them clean to the hotel
// Grand under D-1, settled. The scene gets Grand and then Suds.
pub fn with_rented_sheets(scene: fn(Party, Party)) {
  with_server(() => {
    (hotel, laundry) = hotel_and_laundry()
    _ = laundry.issue(500, "PO-1")
    expect hotel.count(laundry.send(hotel, 100, "D-1"), 100).text_at("status") == "settled"
    scene(hotel, laundry)
  })
}

// The laundry has sent another 100 sheets, which leaves it 300. The scene gets that delivery's id.
pub fn with_delivery(scene: fn(Party, Party, Int)) {
  with_rented_sheets((grand, suds) => scene(grand, suds, suds.send(grand, 100, "second")))
}

// The party's issued, clean, soiled, lost and provisional pieces, wherever they are.
pub fn Party.balance(self) -> List<Int> {
  reply = @manager.get("/owners/{@id}/balance")
  ["issued", "clean", "soiled", "lost", "provisional"].map(name => reply.int_at("total.{name}"))
}

pub fn Party.count(self, delivery: Int, pieces: Int, revision: Int = 1) -> Reply {
  body = json.object().put("pieces", pieces).put("revision", revision).finish()
  @clerk.post("/deliveries/{delivery}/counts", body)
}

// A stocktake's line about `owner`'s linen.
pub fn line(owner: Party, clean: Int, soiled: Int = 0, item_type: Int = sheet) -> Text {
  json.object()
    .put("owner_id", owner.id)
    .put("item_type_id", item_type)
    .put("clean", clean)
    .put("soiled", soiled)
    .finish()
}

// The body of a stocktake of this party's site.
pub fn Party.count_sheet(self, reference: Str, lines: [Text]) -> Text {
  "\{\"reference\":{json.quote(reference)},\"site_id\":{@site},\"lines\":[{lines.join(",")}]}"
}

pub fn Party.take_stock(self, reference: Str, lines: [Text]) -> Reply {
  @clerk.post("/stocktakes", @count_sheet(reference, lines))
}

// How many pieces are really missing, in a generated test.
pub type Missing = Int where 0 <= it <= 2

// A line's fields that say what the books expected, and what its approval did.
pub const expected: List<Text> = ["expected_clean", "expected_soiled"]
pub const outcome: List<Text> = ["lost", "found", "unexplained"]

// Those fields of each of a stocktake's lines.
pub fn figures(stocktake: Reply, names: [Text]) -> List<List<Int>> {
  List.filled_by(stocktake.int_at("lines.size"), at => {
    names.map(name => stocktake.int_at("lines.{at}.{name}"))
  })
}

pub fn Party.approve(self, stocktake: Int) -> Reply {
  @manager.post("/stocktakes/{stocktake}/approval", "\{}")
}

pub fn Party.reject(self, stocktake: Int) -> Reply {
  @manager.post("/stocktakes/{stocktake}/rejection", "\{}")
}

// The stocktakes that a client sees.
pub fn stocktake_ids(client: TestClient, query: Str = "") -> List<Int> {
  column(client.get("/stocktakes{query}"), "id")
}

// The entries that a client sees of one stocktake.
pub fn moves_of(client: TestClient, stocktake: Int) -> List<Text> {
  log = client.get("/movements")
  item_paths(log)
    .filter(entry => log.json_at("{entry}.stocktake_id") == "{stocktake}")
    .map(entry => {
      ["kind", "pieces", "condition"].map(name => log.text_at("{entry}.{name}")).join(" ")
    })
}

// This approves it if it isn't.
pub fn is_out_of_date(party: Party, stocktake: Int) -> Bool {
  reply = party.approve(stocktake)
  expect reply.status() == 200 or (reply.status() == 409 and reply.text_at("code") == "out_of_date")
  reply.status() != 200
}

// These hold up every write to stock, and every decision on a stocktake.
pub const stock_lock: Sql = "select 1 from stock for update"
pub const stocktake_lock: Sql = "select 1 from stocktake for update"

// Runs `meanwhile` while the request in `held_up` has begun, and is waiting for the lock.
//
// A statement takes none of a test's time, so the times only set the order. The lock is taken at
// once, and `held_up` runs into it after a second. `meanwhile` starts a second later, and has half
// a second to finish, or to start waiting too, before the lock is released.
pub fn while_locked<A: Owned, B: Owned>(
  lock: Sql,
  held_up: concurrent fn() -> A,
  meanwhile: concurrent fn() -> B,
) -> (A, B) {
  (_, first, second) = tasks.all(
    () => hold(lock, 2500ms),
    () => {
      wait(1s)
      held_up()
    },
    () => {
      wait(2s)
      meanwhile()
    },
  )

  (first, second)
}

fn hold(lock: Sql, time: Duration) {
  with db.Pool = db.new_pool(), db.Db = test_db.of_scene() {
    db.transaction_no_retry(tx => {
      _ = tx.raw_rows(db.unchecked(lock))
      wait(time)
    })
  }
}
