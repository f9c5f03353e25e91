// Runs generated days of work on the server and on a plain model, and compares them after each
// step. The model keeps a record for each piece of linen, and shares no code with the server.
import keys
import tasks
import server/scenarios { Reply, TestClient }
import ./helpers { Party, hotel_and_laundry, new_party, with_server }

with scenarios
with Keys, keys.KeyChecks = helpers.fake_keys()

// The numbers are small so that counts often match and shelves often run out.
type Few = Int where 1 <= it <= 3
type Figure = Int where 0 <= it <= 3
type Pick = Int where 0 <= it <= 7
type Who = grand | suds | plaza
type Pile = clean | soiled
type Chore = issue | use | wash | lose(Pile) | condemn(Pile)

type Step =
  | chore(at: Who, is_rented: Bool, Chore, Few)
  | send(at_plaza: Bool, to_hotel: Bool, is_rented: Bool, Pile, Few)
  | count(delivery: Pick, by_sender: Bool, Figure)
  | accept(delivery: Pick, by_sender: Bool)
  | resend(Pick)

type Steps = List<Step> where it.size <= 24

// ## The model

type Spot = at(Who, Text) | in_delivery(Int)
data Piece { owner: Who, spot: Spot }

data Trip {
  id: Int,
  owner: Who,
  from: Who,
  to: Who,
  pile: Pile,
  sender: List<Int>,
  receiver: List<Int>,
}

data Request { client: TestClient, path: Text, body: Text }

data World {
  parties: List<Party>,
  pieces: List<Piece> = [],
  trips: List<Trip> = [],
  taken: List<Request> = [],
}

fn Trip.is_agreed(self) -> Bool { @sender.last() == @receiver.last() }

fn World.number_at(self, owner: Who, spot: Spot) -> Int {
  @pieces.count(piece => piece == Piece { owner, spot })
}

// Moves nothing, and returns false, unless there are that many.
fn World.carry(edit self, owner: Who, from: Spot, to: Spot, number: Int) -> Bool {
  if @number_at(owner, from) < number { return false }
  for _ in 0..number {
    at = @pieces.find(Piece { owner, spot: from }) else panic("it was just counted")
    @pieces[at].spot = to
  }

  true
}

// ## Taking a step in both

fn World.post(edit self, client: TestClient, path: Str, body: Str, status: Int) -> Reply {
  reply = client.post(path, body)
  expect reply.status() == status
  if status < 300 { @taken.push(Request { client, path, body }) }
  reply
}

fn World.do_chore(edit self, at: Who, owner: Who, chore: Chore, number: Int) {
  party = copy @parties[Int(at)]
  (path, client, from, to, condition): (Str, TestClient, Str, Str, Str?) = match chore {
    :issue => ("/issues", party.manager, "shop", "clean", none)
    :use => ("/uses", party.clerk, "clean", "soiled", none)
    :wash => ("/washes", party.clerk, "soiled", "clean", none)
    :lose(pile) => ("/losses", party.manager, pile.name, "lost", pile.name)
    :condemn(pile) => ("/condemnations", party.manager, pile.name, "condemned", pile.name)
  }

  body = party.entry("entry {@taken.size}", @parties[Int(owner)], number, condition)
  if chore is :issue {
    if owner == at { @pieces.grow_by(number, Piece { owner, spot: :at(at, to) }) }
    _ = @post(client, path, body, if owner == at { 201 } else { 403 })
    return
  }

  fits = @carry(owner, :at(at, from), :at(at, to), number)
  _ = @post(client, path, body, if fits { 201 } else { 409 })
}

fn World.send(edit self, from: Who, to: Who, owner: Who, pile: Pile, number: Int) {
  party = copy @parties[Int(from)]
  body =
    party.docket("docket {@taken.size}", @parties[Int(to)], @parties[Int(owner)], number, pile.name)
  fits = @carry(owner, :at(from, pile.name), :in_delivery(@trips.size), number)
  reply = @post(party.clerk, "/deliveries", body, if fits { 201 } else { 409 })
  if fits {
    @trips.push(Trip {
      id: reply.int_at("id"),
      owner,
      from,
      to,
      pile,
      sender: [number],
      receiver: [],
    })
  }
}

fn World.count(edit self, at: Int, by_sender: Bool, figure: Int) {
  var trip = copy @trips[at]
  var is_taken = not trip.is_agreed()
  edit said = if by_sender { trip.sender } else { trip.receiver }
  said.push(figure)
  body = "\{\"pieces\":{figure},\"revision\":{said.size}}"

  // On agreement, it's as if the van were unloaded at the sender's, and the agreed number handed
  // over.
  if is_taken and trip.is_agreed() {
    (van, home) = (Spot.in_delivery(at), Spot.at(trip.from, trip.pile.name))
    is_taken = trip.sender[0] + @number_at(trip.owner, home) >= figure
    if is_taken {
      expect @carry(trip.owner, van, home, trip.sender[0])
      expect @carry(trip.owner, home, :at(trip.to, trip.pile.name), figure)
    }
  }

  clerk = copy @parties[Int(if by_sender { trip.from } else { trip.to })].clerk
  _ = @post(clerk, "/deliveries/{trip.id}/counts", body, if is_taken { 200 } else { 409 })
  if is_taken { @trips[at] = trip }
}

fn World.take_step(edit self, step: Step) {
  match step {
    :chore(at, is_rented, chore, number) =>
      @do_chore(at, if is_rented { :suds } else { at }, chore, number)
    :send(at_plaza, to_hotel, is_rented, pile, number) => {
      hotel: Who = if at_plaza { :plaza } else { :grand }
      (from, to) = if to_hotel { (Who.suds, hotel) } else { (hotel, Who.suds) }
      @send(from, to, if is_rented { :suds } else { hotel }, pile, number)
    }
    :count(pick, by_sender, figure) => @count(pick % @trips.size, by_sender, figure)
    :accept(pick, by_sender) => {
      at = pick % @trips.size
      other = if by_sender { @trips[at].receiver.last() } else { @trips[at].sender.last() }
      if other is some(figure) { @count(at, by_sender, figure) }
    }
    :resend(back) => {
      request = @taken[@taken.size - 1 - back]
      expect request.client.post(request.path, request.body).status() is 200 | 201
    }
  }
}

// ## Comparing them

const piles: List<Text> = ["clean", "soiled", "lost", "condemned"]

fn World.check_balance(self, owner: Who) {
  party = @parties[Int(owner)]
  reply = party.manager.get("/owners/{party.id}/balance")
  owned = @pieces.filter(piece => piece.owner == owner)
  expect reply.int_at("total.issued") == owned.size
  for pile in piles {
    expect reply.int_at("total.{pile}")
      == owned.count(piece => piece.spot is :at(_, name) and name == pile)
  }

  expect reply.int_at("total.provisional") == owned.count(piece => piece.spot is :in_delivery(_))
  expect reply.int_at("total.disputed") == owned.count(piece => {
    piece.spot is :in_delivery(at) and not @trips[at].receiver.is_empty()
  })
}

fn World.check_shelves(self, owner: Who) {
  for at in Who.all {
    expected = piles.map(pile => @number_at(owner, :at(at, pile)))
    expect @parties[Int(at)].stock_of(@parties[Int(owner)]) == expected
  }
}

// Every site starts with linen, and there's a dispute and an uncounted delivery to work on.
const opening: List<Step> = [
  :chore(:grand, false, :issue, 3),
  :chore(:plaza, false, :issue, 3),
  :chore(:suds, true, :issue, 3),
  :chore(:suds, true, :issue, 3),
  :chore(:grand, false, :use, 2),
  :send(false, false, false, :soiled, 2),
  :send(true, true, true, :clean, 2),
  :count(0, false, 1),
]

test "the server agrees with a model that follows each piece" (steps: Steps) {
  set_time_limit(5m)
  with_server(() => {
    (grand, suds) = hotel_and_laundry()
    var world = World { parties: [grand, suds, new_party("Plaza", "hotel")] }
    for step in opening { world.take_step(step) }
    for step in steps {
      world.take_step(step)
      for owner in Who.all { world.check_balance(owner) }
    }

    for owner in Who.all { world.check_shelves(owner) }
  })
}

// ## Failures
// These run many times, each with another crash, lost reply or outage inside `simulate`.

test "whatever fails, a delivery that's sent until it's answered leaves once" {
  set_time_limit(5m)
  with_server(() => {
    (hotel, laundry) = hotel_and_laundry()
    _ = hotel.issue(100)
    docket = hotel.docket("docket", laundry, hotel, 40)
    _ = simulate(() => hotel.clerk.post("/deliveries", docket))
    expect hotel.clerk.post("/deliveries", docket).status() == 201
    expect hotel.stock_of(hotel) == [60, 0, 0, 0]
    expect laundry.clerk.get("/deliveries").int_at("items.size") == 1
  })
}

test "whatever fails, two copies of a confirmation settle a dispute once" {
  set_time_limit(5m)
  with_server(() => {
    (hotel, laundry) = hotel_and_laundry()
    _ = hotel.issue(100)
    id = hotel.send(laundry, 40)
    _ = laundry.count(id, 38)
    replies = simulate(() => tasks.map_index(2, _ => hotel.count(id, 38, 2)))
    if replies.any(reply => reply.end is :status(200)) {
      expect laundry.clerk.get("/deliveries/{id}").text_at("status") == "settled"
    }

    expect hotel.count(id, 38, 2).text_at("status") == "settled"
    expect hotel.stock_of(hotel) == [62, 0, 0, 0] and laundry.stock_of(hotel) == [38, 0, 0, 0]
  })
}
