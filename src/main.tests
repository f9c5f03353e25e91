// Runs generated days of work on the server and on a plain model, and compares them after each
// step. The model keeps a record for each piece of linen, and shares no code with the server.
import keys
import tasks
import server/scenarios { Reply, TestClient }
import server/test_db
import ./helpers {
  Party, column, figures, item_paths, hotel_and_laundry, line, new_party, with_server,
}

with scenarios
with Keys, keys.KeyChecks = helpers.fake_keys()

// The numbers are small so that counts often match and shelves often run out.
type Few = Int where 1 <= it <= 3
type Figure = Int where 0 <= it <= 3
type Pick = Int where 0 <= it <= 7
type Who = grand | suds | plaza
type Item = sheet | towel
type Pile = clean | soiled
type Chore = issue | use | wash | lose(Pile) | condemn(Pile) | find(Pile)

table Site    | holder: Who {
  grand       | :grand
  grand_annex | :grand
  suds        | :suds
  suds_annex  | :suds
  plaza       | :plaza
}

type HotelSite = Site where it.holder != :suds
type LaundrySite = Site where it.holder == :suds

type Sighting { owner: Who, item: Item, clean: Figure, soiled: Figure }
type Sightings = List<Sighting> where 1 <= it.size <= 3

type Step =
  | chore(Site, is_rented: Bool, Item, Chore, Few)
  | send(HotelSite, LaundrySite, to_hotel: Bool, is_rented: Bool, Item, Pile, Few)
  | count(delivery: Pick, by_sender: Bool, Figure)
  | accept(delivery: Pick, by_sender: Bool)
  | resend(Pick)
  | undo(entry: Pick)
  | retype(entry: Pick, Chore, Few)
  | take_stock(Site, Sightings)
  | approve(stocktake: Pick)
  | reject(stocktake: Pick)

type Steps = List<Step> where it.size <= 24

// ## The model

data Linen { owner: Who, item: Item }
type Spot = at(Site, Text) | in_delivery(Int)
data Piece { linen: Linen, spot: Spot }

data Trip {
  id: Int,
  linen: Linen,
  from: Site,
  to: Site,
  pile: Pile,
  sender: List<Int>,
  receiver: List<Int>,
}

type Deed = chore(Chore) | reversal(Int)
data Entry { id: Int, reference: Text, site: Site, linen: Linen, deed: Deed, number: Int }
data Line { linen: Linen, clean: Int, soiled: Int, expected: List<Int>, outcome: List<Int> = [] }

data Stocktake {
  id: Int,
  site: Site,
  lines: List<Line>,
  trips: List<Trip>,  // as they were at the count
  status: Text = "open",
  is_out_of_date: Bool = false,
}

// An entry that an approval made, such as "loss clean".
data ApprovalEntry { stocktake: Int, site: Site, linen: Linen, name: Text, pieces: Int }

data Request { client: TestClient, path: Text, body: Text, entry: Entry? = none }

data World {
  parties: List<Party>,
  site_ids: List<Int>,
  item_ids: List<Int>,
  pieces: List<Piece> = [],
  trips: List<Trip> = [],
  entries: List<Entry> = [],
  stocktakes: List<Stocktake> = [],
  approval_entries: List<ApprovalEntry> = [],
  taken: List<Request> = [],
}

fn new_world() -> World {
  (grand, suds) = hotel_and_laundry()
  plaza = new_party("Plaza", "hotel")
  annexes = [grand, suds].map(party => helpers.new_site(party.id, "Annex"))
  World {
    site_ids: [grand.site, annexes[0], suds.site, annexes[1], plaza.site],
    item_ids: [helpers.sheet, helpers.new_item_type("Towel")],
    parties: [grand, suds, plaza],
  }
}

// The site's staff, as they handle that item there.
fn World.staff(self, site: Site, item: Item) -> Party {
  Party {
    ..copy @parties[Int(site.holder)],
    site: @site_ids[Int(site)],
    item_type: @item_ids[Int(item)],
  }
}

fn Trip.is_agreed(self) -> Bool { @sender.last() == @receiver.last() }
fn Trip.is_disputed(self) -> Bool { not @receiver.is_empty() and not @is_agreed() }

fn World.number_at(self, linen: Linen, spot: Spot) -> Int {
  @pieces.count(piece => piece == Piece { linen, spot })
}

// Moves nothing, and returns false, unless there are that many.
fn World.carry(edit self, linen: Linen, from: Spot, to: Spot, number: Int) -> Bool {
  if @number_at(linen, from) < number { return false }
  for _ in 0..number {
    at = @pieces.find(Piece { linen, spot: from }) else panic("it was just counted")
    @pieces[at].spot = to
  }

  true
}

// ## Taking a step in both

fn World.post(edit self, client: TestClient, path: Str, body: Str, status: Int) -> Reply {
  reply = client.post(path, body)
  expect reply.status() == status
  if status < 300 { @taken.push(Request { client, path, body }) }
  reply
}

fn World.do_chore(edit self, site: Site, linen: Linen, chore: Chore, number: Int, reference: Str) {
  party = @staff(site, linen.item)
  (path, client, from, to, condition): (Str, TestClient, Str, Str, Str?) = match chore {
    :issue => ("/issues", party.manager, "shop", "clean", none)
    :use => ("/uses", party.clerk, "clean", "soiled", none)
    :wash => ("/washes", party.clerk, "soiled", "clean", none)
    :lose(pile) => ("/losses", party.manager, pile.name, "lost", pile.name)
    :condemn(pile) => ("/condemnations", party.manager, pile.name, "condemned", pile.name)
    :find(pile) => ("/finds", party.manager, "lost", pile.name, pile.name)
  }

  body = party.entry(reference, @parties[Int(linen.owner)], number, condition)
  earlier = @entries.filter(it => it.site == site and it.reference == reference)
  for entry in earlier {
    if entry.linen == linen and entry.deed == :chore(chore) and entry.number == number {
      return @resend(Request { client, path, body, entry })
    }
  }

  var status = 201
  if chore is :issue and linen.owner != site.holder {
    status = 403
  } else if earlier.any(it => it.deed is :chore(_) and @reversal_of(it) is none) {
    status = 409
  } else if chore is :issue {
    @pieces.grow_by(number, Piece { linen, spot: :at(site, to) })
  } else if not @carry(linen, :at(site, from), :at(site, to), number) {
    status = 409
  }

  reply = @post(client, path, body, status)
  if status == 201 {
    entry = Entry { id: reply.int_at("id"), reference, site, linen, deed: :chore(chore), number }
    @entries.push(entry)
    @taken[@taken.size - 1].entry = entry
    if chore is :issue | :lose(_) | :condemn(_) | :find(_) { @outdate(site, linen) }
  }
}

fn World.resend(self, request: Request) {
  reply = request.client.post(request.path, request.body)
  match request.entry {
    none => expect reply.status() is 200 | 201
    some(entry) if @reversal_of(entry) is none =>
      expect reply.status() == 201 and reply.int_at("id") == entry.id
    some(_) => expect reply.status() == 409 and reply.text_at("code") == "already_reversed"
  }
}

fn World.reversal_of(self, entry: Entry) -> Int? {
  @entries.first_where(it => it.deed == :reversal(entry.id))?.id
}

// Returns the code that it's refused with, if it is.
fn World.put_back(edit self, entry: Entry) -> Text? {
  (from, to): (Str, Str) = match entry.deed {
    :chore(:issue) => ("clean", "shop")
    :chore(:condemn(pile)) => ("condemned", pile.name)
    else => return "not_reversible"
  }

  if not @carry(entry.linen, :at(entry.site, from), :at(entry.site, to), entry.number) {
    return "not_enough_stock"
  }

  @pieces.retain(piece => piece.spot is not :at(_, "shop"))
  none
}

fn World.undo(edit self, entry: Entry) {
  (manager, path) = (@staff(entry.site, :sheet).manager, "/movements/{entry.id}/reversal")
  if @reversal_of(entry) is some(id) {
    expect @post(manager, path, "\{}", 201).int_at("id") == id
  } else if @put_back(entry) is some(code) {
    expect @post(manager, path, "\{}", 409).text_at("code") == code
  } else {
    id = @post(manager, path, "\{}", 201).int_at("id")
    @entries.push(Entry { ..copy entry, id, deed: :reversal(entry.id) })
    @outdate(entry.site, entry.linen)
  }
}

fn World.send(edit self, from: Site, to: Site, linen: Linen, pile: Pile, number: Int) {
  (sender, receiver) = (@staff(from, linen.item), @staff(to, linen.item))
  body =
    sender.docket("docket {@taken.size}", receiver, @parties[Int(linen.owner)], number, pile.name)
  fits = @carry(linen, :at(from, pile.name), :in_delivery(@trips.size), number)
  reply = @post(sender.clerk, "/deliveries", body, if fits { 201 } else { 409 })
  if fits {
    @trips.push(Trip {
      id: reply.int_at("id"),
      linen,
      from,
      to,
      pile,
      sender: [number],
      receiver: [],
    })
  }
}

fn World.count(edit self, at: Int, by_sender: Bool, figure: Int) {
  var trip = copy @trips[at]
  var is_taken = not trip.is_agreed()
  edit said = if by_sender { trip.sender } else { trip.receiver }
  said.push(figure)
  body = "\{\"pieces\":{figure},\"revision\":{said.size}}"

  // It's as if the van were unloaded at the sender's. On agreement that many are handed over, and
  // otherwise it's loaded again with what was sent, or with what the sender now says if that's
  // more.
  (van, home) = (Spot.in_delivery(at), Spot.at(trip.from, trip.pile.name))
  (to, number) = if trip.is_agreed() {
    (Spot.at(trip.to, trip.pile.name), figure)
  } else {
    (copy van, max(trip.sender[0], trip.sender[trip.sender.size - 1]))
  }

  (loaded, kept) = (@number_at(trip.linen, van), @number_at(trip.linen, home))
  if loaded + kept < number {
    expect by_sender or not is_taken  // A receiver is never refused for want of the sender's stock.
    is_taken = false
  }

  if is_taken {
    expect @carry(trip.linen, van, home, loaded) and @carry(trip.linen, home, to, number)
  }

  clerk = @staff(if by_sender { trip.from } else { trip.to }, trip.linen.item).clerk
  _ = @post(clerk, "/deliveries/{trip.id}/counts", body, if is_taken { 200 } else { 409 })
  if not is_taken { return }

  is_recounted = trip.receiver.last() != @trips[at].receiver.last()
  is_restated = trip.sender.last() != @trips[at].sender.last()
  is_reloaded = @number_at(trip.linen, home) != kept
  @trips[at] = trip
  for edit stocktake in @stocktakes {
    then = stocktake.trips.get(at) else continue
    if not stocktake.lines.any(it => it.linen == trip.linen) { continue }
    if (stocktake.site == trip.to and not then.receiver.is_empty() and is_recounted)
        or (stocktake.site == trip.from and (is_restated or is_reloaded)) {
      stocktake.is_out_of_date = true
    }
  }
}

// How many of its pieces that site has said are on its shelves, though they aren't in its stock.
fn Trip.said_to_be_at(self, site: Site) -> Int {
  if @is_agreed() { return 0 }
  if site == @to { return @receiver.last() else 0 }
  if site == @from { max(@sender[0] - @sender[@sender.size - 1], 0) } else { 0 }
}

fn World.take_stock(edit self, site: Site, sightings: [Sighting]) {
  var lines = List<Line>(), sent = List<Text>()
  for seen in sightings {
    linen = Linen { owner: seen.owner, item: seen.item }
    expected = Pile.all.map(pile => {
      @number_at(linen, :at(site, pile.name))
        + @trips
          .filter(trip => trip.linen == linen and trip.pile == pile)
          .sum(trip => trip.said_to_be_at(site))
    })

    lines.push(Line { linen, clean: seen.clean, soiled: seen.soiled, expected })
    sent.push(line(@parties[Int(seen.owner)], seen.clean, seen.soiled, @item_ids[Int(seen.item)]))
  }

  has_twins = lines.any(one => lines.count(other => other.linen == one.linen) > 1)
  party = @staff(site, :sheet)
  body = party.count_sheet("stocktake {@taken.size}", sent)
  reply = @post(party.clerk, "/stocktakes", body, if has_twins { 400 } else { 201 })
  if has_twins { return }
  lines.sort_by(it => (Int(it.linen.owner), Int(it.linen.item)))
  @stocktakes.push(Stocktake { id: reply.int_at("id"), site, lines, trips: @trips })
}

fn World.outdate(edit self, site: Site, linen: Linen) {
  for edit stocktake in @stocktakes {
    if stocktake.site == site and stocktake.lines.any(it => it.linen == linen) {
      stocktake.is_out_of_date = true
    }
  }
}

// Applies a line a piece at a time: uses or washes first, then losses, and then finds. Returns how
// many were lost, found and unexplained, or none if a pile runs out.
fn World.apply(edit self, stocktake: Stocktake, counted: Line) -> List<Int>? {
  (site, linen) = (stocktake.site, counted.linen)
  var clean = counted.clean - counted.expected[0], soiled = counted.soiled - counted.expected[1]
  var names = List<Text>()
  loop {
    can_find = @number_at(linen, :at(site, "lost")) > 0
    (name, from, to): (Str, Str, Str) = if clean < 0 and soiled > 0 {
      ("use clean", "clean", "soiled")
    } else if soiled < 0 and clean > 0 {
      ("wash soiled", "soiled", "clean")
    } else if clean < 0 {
      ("loss clean", "clean", "lost")
    } else if soiled < 0 {
      ("loss soiled", "soiled", "lost")
    } else if clean > 0 and can_find {
      ("find clean", "lost", "clean")
    } else if soiled > 0 and can_find {
      ("find soiled", "lost", "soiled")
    } else {
      break
    }

    if not @carry(linen, :at(site, from), :at(site, to), 1) { return none }
    if from == "clean" { clean += 1 } else if from == "soiled" { soiled += 1 }
    if to == "clean" { clean -= 1 } else if to == "soiled" { soiled -= 1 }
    names.push(name)
  }

  for name, same in names.group_by(it => copy it) {
    @approval_entries.push(ApprovalEntry {
      stocktake: stocktake.id,
      site,
      linen,
      name,
      pieces: same.size,
    })
  }

  [
    names.count(it => it.starts_with("loss")),
    names.count(it => it.starts_with("find")),
    clean + soiled,
  ]
}

// Returns the code that it's refused with, if it is.
fn World.approve(edit self, at: Int) -> Text? {
  stocktake = copy @stocktakes[at]
  if stocktake.is_out_of_date { return "out_of_date" }
  var after = copy self
  for index, counted in stocktake.lines {
    outcome = after.apply(stocktake, counted) else return "not_enough_stock"
    after.stocktakes[at].lines[index].outcome = outcome
    after.outdate(stocktake.site, counted.linen)
  }

  self = after
  none
}

fn World.decide(edit self, back: Pick, action: Str, status: Str) {
  at = @stocktakes.size - 1 - back % @stocktakes.size
  was = copy @stocktakes[at]
  var refusal: Text? = none
  if was.status != "open" and was.status != status { refusal = "already_decided" }
  if was.status == "open" and status == "approved" { refusal = @approve(at) }

  manager = @staff(was.site, :sheet).manager
  path = "/stocktakes/{was.id}/{action}"
  reply = @post(manager, path, "\{}", if refusal is none { 200 } else { 409 })
  if refusal is some(code) {
    expect reply.text_at("code") == code
  } else {
    @stocktakes[at].status = status
  }
}

fn World.take_step(edit self, step: Step) {
  match step {
    :chore(site, is_rented, item, chore, number) => {
      linen = Linen { owner: if is_rented { :suds } else { site.holder }, item }
      @do_chore(site, linen, chore, number, "entry {@taken.size}")
    }
    :undo(back) => @undo(@entries[@entries.size - 1 - back])
    :retype(back, chore, number) => {
      entry = @entries[@entries.size - 1 - back]
      @do_chore(entry.site, entry.linen, chore, number, entry.reference)
    }
    :send(hotel, laundry, to_hotel, is_rented, item, pile, number) => {
      linen = Linen { owner: if is_rented { :suds } else { hotel.holder }, item }
      (from, to): (Site, Site) = if to_hotel { (laundry, hotel) } else { (hotel, laundry) }
      @send(from, to, linen, pile, number)
    }
    :count(pick, by_sender, figure) => @count(@recent_trip(pick), by_sender, figure)
    :accept(pick, by_sender) => {
      at = @recent_trip(pick)
      other = if by_sender { @trips[at].receiver.last() } else { @trips[at].sender.last() }
      if other is some(figure) { @count(at, by_sender, figure) }
    }
    :resend(back) => @resend(@taken[@taken.size - 1 - back])
    :take_stock(site, sightings) => @take_stock(site, sightings)
    :approve(pick) => @decide(pick, "approval", "approved")
    :reject(pick) => @decide(pick, "rejection", "rejected")
  }
}

fn World.recent_trip(self, back: Pick) -> Int { @trips.size - 1 - back % @trips.size }

// ## Comparing them

const piles: List<Text> = ["clean", "soiled", "lost", "condemned"]

// Compares the part of a balance that's at `path`, and is about these items.
fn World.check_figures(self, reply: Reply, path: Str, owner: Who, items: [Item]) {
  owned = @pieces.filter(piece => piece.linen.owner == owner and items.has(piece.linen.item))
  expect reply.int_at("{path}.issued") == owned.size
  for pile in piles {
    expect reply.int_at("{path}.{pile}")
      == owned.count(piece => piece.spot is :at(_, name) and name == pile)
  }

  expect reply.int_at("{path}.provisional") == owned.count(piece => piece.spot is :in_delivery(_))
  expect reply.int_at("{path}.disputed")
    == owned.count(piece => piece.spot is :in_delivery(at) and @trips[at].is_disputed())

  disputes = @trips.filter(trip => {
    trip.linen.owner == owner and items.has(trip.linen.item) and trip.is_disputed()
  })

  expect reply.int_at("{path}.disputed_deliveries") == disputes.size
  expect reply.int_at("{path}.disputed_difference") == disputes.sum(trip => {
    (trip.sender[trip.sender.size - 1] - trip.receiver[trip.receiver.size - 1]).abs()
  })
}

fn World.check_balance(self, owner: Who) {
  party = @parties[Int(owner)]
  reply = party.manager.get("/owners/{party.id}/balance")
  @check_figures(reply, "total", owner, Item.all)

  issued = Item.all.filter(item => @entries.any(entry => entry.linen == Linen { owner, item }))
  expect column(reply, "item_type_id") == issued.map(item => @item_ids[Int(item)])
  for at, item in issued { @check_figures(reply, "items.{at}", owner, [item]) }
}

// Each organization's lists have all that's its own or at its sites, and nothing else.
fn World.check_lists(self, who: Who) {
  clerk = @parties[Int(who)].clerk
  log = clerk.get("/movements")
  listed = item_paths(log)
  direct = listed.filter(entry => log.json_at("{entry}.stocktake_id") == "null")
  expect direct.map(entry => (log.int_at("{entry}.id"), log.json_at("{entry}.reverses")))
    == @entries.filter(it => who == it.linen.owner or who == it.site.holder).map(it => {
      (it.id, if it.deed is :reversal(id) { "{id}" } else { "null" })
    })

  fields = ["stocktake_id", "site_id", "owner_id", "item_type_id", "pieces"]
  expect listed.filter(entry => not direct.has(entry)).map(entry => {
    name = "{log.text_at("{entry}.kind")} {log.text_at("{entry}.condition")}"
    (name, fields.map(field => log.int_at("{entry}.{field}")))
  })
    == @approval_entries.filter(it => who == it.linen.owner or who == it.site.holder).map(it => {
      (copy it.name, [it.stocktake, @site_ids[Int(it.site)]] + @ids_of(it.linen) + [it.pieces])
    })

  expect column(clerk.get("/deliveries"), "id")
    == @trips.filter(trip => who == trip.from.holder or who == trip.to.holder).map(it => it.id)

  // A shelf that has been emptied keeps its line, which the model has no record of.
  var shelves = Map<List<Int>, List<Int>>()
  for site in Site.all {
    for owner in Who.all.filter(owner => who == owner or who == site.holder) {
      for item in Item.all {
        key: List<Int> = [@parties[Int(owner)].id, @item_ids[Int(item)], @site_ids[Int(site)]]
        shelves[key] = piles.map(pile => @number_at(Linen { owner, item }, :at(site, pile)))
      }
    }
  }

  stock = clerk.get("/stock")
  for shelf in item_paths(stock) {
    key = ["owner_id", "item_type_id", "site_id"].map(name => stock.int_at("{shelf}.{name}"))
    expect shelves.swap_remove(key) == piles.map(pile => stock.int_at("{shelf}.{pile}"))
  }

  expect shelves.all((_, held) => held.sum() == 0)
}

fn World.ids_of(self, linen: Linen) -> List<Int> {
  [@parties[Int(linen.owner)].id, @item_ids[Int(linen.item)]]
}

fn World.check_stocktakes(self, who: Who) {
  clerk = @parties[Int(who)].clerk
  fields: List<Text> = [
    "owner_id", "item_type_id", "clean", "soiled", "expected_clean", "expected_soiled",
  ]
  var seen = List<Int>()
  for stocktake in @stocktakes {
    reply = clerk.get("/stocktakes/{stocktake.id}")
    lines = stocktake.lines.filter(it => who == it.linen.owner or who == stocktake.site.holder)
    if lines.is_empty() {
      expect reply.status() == 404
      continue
    }

    seen.push(stocktake.id)
    expect reply.text_at("status") == stocktake.status
    outcome: List<Text> = if stocktake.status == "approved" {
      ["lost", "found", "unexplained"]
    } else {
      []
    }

    expect figures(reply, fields + outcome)
      == lines.map(it => @ids_of(it.linen) + [it.clean, it.soiled] + it.expected + it.outcome)
  }

  expect column(clerk.get("/stocktakes"), "id") == seen
}

fn saw(owner: Who, item: Item, clean: Figure, soiled: Figure) -> Sighting {
  Sighting { owner, item, clean, soiled }
}

// Every site starts with linen, and some of it is rented. There are uncounted deliveries to work
// on, and disputes in which the receiver counts fewer and more. Some stocktakes are open.
const opening: List<Step> = [
  :chore(:grand, false, :sheet, :issue, 3),
  :chore(:grand, false, :towel, :issue, 3),
  :chore(:grand_annex, false, :sheet, :issue, 3),
  :chore(:grand_annex, false, :towel, :issue, 3),
  :chore(:plaza, false, :sheet, :issue, 3),
  :chore(:suds, true, :sheet, :issue, 3),
  :chore(:suds, true, :sheet, :issue, 3),
  :chore(:suds, true, :towel, :issue, 3),
  :chore(:suds_annex, true, :sheet, :issue, 3),
  :chore(:suds_annex, true, :towel, :issue, 3),
  :send(:grand_annex, :suds, true, true, :sheet, :clean, 2),
  :accept(0, false),
  :chore(:grand, false, :sheet, :use, 2),
  :send(:grand, :suds, false, false, :sheet, :soiled, 2),
  :count(0, false, 1),
  :send(:grand_annex, :suds_annex, false, false, :sheet, :clean, 1),
  :count(0, false, 3),
  :send(:plaza, :suds_annex, true, true, :towel, :clean, 2),
  :count(0, false, 0),
  :send(:plaza, :suds, true, true, :sheet, :clean, 2),
  :take_stock(:grand_annex, [saw(:suds, :sheet, 0, 1), saw(:grand, :towel, 1, 3)]),
  :take_stock(:grand_annex, [saw(:suds, :sheet, 3, 1)]),
  :take_stock(:suds, [saw(:grand, :sheet, 0, 0), saw(:suds, :towel, 2, 0)]),
]

fn play(steps: [Step]) {
  with_server(() => {
    var world = new_world()
    for step in opening { world.take_step(step) }
    for step in steps {
      world.take_step(step)
      for owner in Who.all { world.check_balance(owner) }
    }

    for who in Who.all {
      world.check_lists(who)
      world.check_stocktakes(who)
    }
  })
}

test "the server agrees with a model that follows each piece" (steps: Steps) {
  set_time_limit(5m)
  play(steps)
}

// Generated steps seldom line up like this.
test "the server agrees with the model as one owner's linen is written off all over" {
  play([
    :count(0, true, 3),
    :count(0, false, 1),
    :accept(0, false),
    :accept(1, true),
    :accept(2, true),
    :accept(3, true),
    :chore(:plaza, true, :sheet, :lose(:clean), 1),
    :chore(:grand_annex, true, :sheet, :use, 2),
    :chore(:grand_annex, true, :sheet, :lose(:soiled), 1),
    :chore(:grand_annex, true, :sheet, :condemn(:soiled), 1),
    :chore(:suds_annex, true, :sheet, :condemn(:clean), 2),
    :chore(:suds_annex, true, :towel, :condemn(:clean), 1),
    :chore(:suds, true, :towel, :lose(:clean), 3),
    :chore(:suds, false, :sheet, :use, 1),
    :resend(3),
    :chore(:suds, true, :towel, :find(:soiled), 1),
    :chore(:grand_annex, true, :sheet, :find(:clean), 2),
    :chore(:grand_annex, true, :sheet, :find(:clean), 1),
  ])
}

test "the server agrees with the model as stocktakes lose linen and find it again" {
  play([
    :approve(0),
    :approve(2),
    :approve(1),
    :reject(1),
    :accept(3, true),
    :approve(0),
    :take_stock(:grand_annex, [saw(:suds, :sheet, 3, 0), saw(:grand, :towel, 2, 0)]),
    :take_stock(:suds, [saw(:suds, :towel, 2, 2), saw(:plaza, :towel, 1, 1)]),
    :approve(1),
    :approve(0),
    :reject(0),
    :resend(3),
  ])
}

// These keep to the latest entries, so that several happen under one reference.
type Latest = Pick where it <= 2

type Mend =
  | undo(Latest)
  | retype(Latest, Chore, Few)
  | resend(Latest)
  | take_stock(Figure)
  | approve

type Mending = List<Mend> where it.size <= 10

fn Mend.step(self) -> Step {
  match self {
    :undo(back) => :undo(back)
    :retype(back, chore, number) => :retype(back, chore, number)
    :resend(back) => :resend(back)
    :take_stock(clean) => :take_stock(:grand_annex, [saw(:suds, :sheet, clean, 0)])
    :approve => :approve(0)
  }
}

test "the server agrees with the model as entries are reversed and typed again" (mending: Mending) {
  set_time_limit(5m)
  mistakes: List<Step> = [
    :chore(:grand_annex, true, :sheet, :use, 1),
    :chore(:grand_annex, true, :sheet, :condemn(:soiled), 1),
    :chore(:grand_annex, false, :sheet, :issue, 3),
    :undo(0),
  ]

  play(mistakes + mending.map(it => it.step()))
}

// A figure for one of the last two deliveries, or another delivery of the same linen.
type Haggle = count(is_earlier: Bool, by_sender: Bool, Figure) | send(to_hotel: Bool)
type Haggling = List<Haggle> where it.size <= 5

fn Haggle.step(self) -> Step {
  match self {
    :count(is_earlier, by_sender, figure) =>
      :count(if is_earlier { 1 } else { 0 }, by_sender, figure)
    :send(to_hotel) => :send(:plaza, :suds, to_hotel, true, :sheet, :clean, 2)
  }
}

test "the server agrees with the model as deliveries are corrected around a stocktake at each end" (
  before: Haggling,
  after: Haggling,
) {
  set_time_limit(5m)
  sheets = saw(:suds, :sheet, 3, 0)
  start: List<Step> = [:chore(:suds, true, :sheet, :issue, 3), :count(0, false, 1)]
  counts: List<Step> = [
    :take_stock(:suds, [sheets]),
    :take_stock(:plaza, [saw(:suds, :towel, 0, 0), sheets]),
  ]

  approvals: List<Step> = [:approve(0), :approve(1)]
  play(start + before.map(it => it.step()) + counts + after.map(it => it.step()) + approvals)
}

// ## Failures
// These run many times, each with another crash, lost reply or outage inside `simulate`.

test "whatever fails, an issue that's sent until it's answered is made once" {
  set_time_limit(5m)
  with_server(() => {
    (hotel, _) = hotel_and_laundry()
    _ = simulate(() => hotel.issue(100))
    expect hotel.issue(100).status() == 201
    expect hotel.stock_of(hotel) == [100, 0, 0, 0]
    expect hotel.manager.get("/owners/{hotel.id}/balance").int_at("total.issued") == 100
    expect hotel.manager.get("/movements").int_at("items.size") == 1
  })
}

test "whatever fails, a reversal that's sent until it's answered is made once" {
  set_time_limit(5m)
  with_server(() => {
    (hotel, _) = hotel_and_laundry()
    (_, mistaken) = (hotel.issue(100), hotel.issue(40, "mistaken"))
    _ = simulate(() => hotel.reverse(mistaken))
    expect hotel.reverse(mistaken).status() == 201
    expect hotel.balance() == [100, 100, 0, 0, 0]
    expect hotel.manager.get("/movements").int_at("items.size") == 3
  })
}

test "whatever fails, a delivery that's sent until it's answered leaves once" {
  set_time_limit(5m)
  with_server(() => {
    (hotel, laundry) = hotel_and_laundry()
    _ = hotel.issue(100)
    docket = hotel.docket("docket", laundry, hotel, 40)
    _ = simulate(() => hotel.clerk.post("/deliveries", docket))
    expect hotel.clerk.post("/deliveries", docket).status() == 201
    expect hotel.stock_of(hotel) == [60, 0, 0, 0]
    expect laundry.clerk.get("/deliveries").int_at("items.size") == 1
  })
}

test "whatever fails, two copies of a confirmation settle a dispute once" {
  set_time_limit(5m)
  with_server(() => {
    (hotel, laundry) = hotel_and_laundry()
    _ = hotel.issue(100)
    id = hotel.send(laundry, 40)
    _ = laundry.count(id, 38)
    replies = simulate(() => tasks.map_index(2, _ => hotel.count(id, 38, 2)))
    if replies.any(reply => reply.end is :status(200)) {
      expect laundry.clerk.get("/deliveries/{id}").text_at("status") == "settled"
    }

    expect hotel.count(id, 38, 2).text_at("status") == "settled"
    expect hotel.stock_of(hotel) == [62, 0, 0, 0] and laundry.stock_of(hotel) == [38, 0, 0, 0]
  })
}

test "whatever fails, a stocktake that's sent until it's answered is stored whole and once" {
  set_time_limit(5m)
  helpers.with_rented_sheets((grand, suds) => {
    lines: List<Text> = [line(grand, 1), line(suds, 90)]
    _ = simulate(() => grand.take_stock("May", lines))
    expect figures(grand.take_stock("May", lines), ["expected_clean"]) == [[0], [100]]
    expect grand.clerk.get("/stocktakes").int_at("items.size") == 1
  })
}

test "whatever fails, an approval takes effect whole and once, or not at all" {
  set_time_limit(5m)
  helpers.with_rented_sheets((grand, suds) => {
    _ = (grand.issue(50), grand.take_stock("May", [line(grand, 45), line(suds, 70, 22)]))
    reply = simulate(() => grand.approve(1))

    // An approval whose client was cut off may still be running, so this is one statement.
    state = test_db.rows("""
      select concat_ws(' ', status,
        (select string_agg(lost::text, ' ' order by owner_id) from stock where site_id = 1),
        (select count(*) from movement where stocktake_id = 1))
      from stocktake
      """)[0][0]

    expect state == "approved 5 8 3" or (state == "open 0 0 0" and reply.end is not :status(200))

    expect figures(grand.approve(1), ["lost"]) == [[5], [8]]
    expect grand.stock_of(grand) == [45, 0, 5, 0] and grand.stock_of(suds) == [70, 22, 8, 0]
    expect grand.clerk.get("/movements").int_at("items.size") == 4
  })
}
