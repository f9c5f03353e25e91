// Each test plays a scene twice, with a secret and without it, and fails if those who mustn't know
// are sent anything different, by any route. Two hotels share a laundry, and all three have
// dealings.
import keys
import sql
import server/db
import server/scenarios { Reply, TestClient }
import server/test_db
import server/two_worlds { Worlds }
import ./helpers { Party, admin, hotel_and_laundry, line, new_party, with_server }

with scenarios
with Keys, keys.KeyChecks = helpers.fake_keys()

fn play(scene: fn()) { with_server(scene) }

// Each hotel holds rented sheets, and has sent some of its own that aren't counted yet. On their
// shelves the laundry has 19 clean sheets of its own, and each hotel 14. The secrets take all
// those.
fn neighbors() -> (Party, Party, Party) {
  (grand, suds) = hotel_and_laundry()
  plaza = new_party("Plaza", "hotel")
  _ = suds.issue(40)
  for hotel in [grand, plaza] {
    _ = hotel.issue(20)
    _ = hotel.count(suds.send(hotel, 10, "rented to {hotel.id}"), 10)
    _ = hotel.send(suds, 5, "own")
  }

  for party in [grand, suds, plaza] {
    _ = party.use("used", party, 2)
    _ = party.wash("washed", party, 1)
  }

  (grand, suds, plaza)
}

fn people_of(parties: [Party]) -> List<TestClient> {
  parties.flat_map(party => [party.clerk, party.manager]) + [admin()]
}

// Everyone's records are numbered together, so a gap in one's own ids does tell how many the others
// have made in all (NOTES.md). This hides that, and nothing else.
fn skip_ids() {
  skip: Sql = """
    select setval('movement_id_seq', 100), setval('delivery_id_seq', 100),
      setval('delivery_count_id_seq', 100), setval('stocktake_id_seq', 100)
    """

  with db.Pool = db.new_pool(), db.Db = test_db.of_scene() {
    db.transaction(tx => tx.execute(db.unchecked(skip)))
  }
}

// Tries to move `owner`'s linen, at the prier's site and at the other's, under the reference that
// the secret's steps use. Several inputs have to agree, so the library wouldn't think of these.
fn pry(prier: Party, other: Party, owner: Party) {
  for (from, to) in [(prier, other), (other, prier)] {
    for path in ["/uses", "/washes"] { _ = prier.clerk.post(path, from.entry("secret", owner, 1)) }
    for path in ["/losses", "/finds"] {
      _ = prier.manager.post(path, from.entry("secret", owner, 1, "clean"))
    }

    _ = prier.clerk.post("/deliveries", from.docket("secret", to, owner, 1))
    _ = prier.clerk.post("/stocktakes", from.count_sheet("secret", [line(owner, 1)]))
  }

  // These are the three issues, and the entries that a secret may have made.
  for id in [1, 2, 3, 10, 11] { _ = prier.manager.post("/movements/{id}/reversal", "\{}") }
  mistake = "mistake {other.id}"
  _ = (prier.reverse(prier.issue(1, mistake)), prier.issue(1, mistake))
}

test "a hotel can't tell what its laundry has on its shelves" {
  set_time_limit(10m)
  two_worlds.run(play, worlds => {
    (grand, suds, plaza) = neighbors()
    _ = worlds.secretly(owner: suds.manager, outsiders: people_of([grand, plaza]), () => {
      suds.lose("secret", suds, 19, "clean")
    })

    skip_ids()
    pry(grand, suds, owner: suds)
  })
}

test "a laundry can't tell what a hotel has of its own linen, and nor can another hotel" {
  set_time_limit(10m)
  two_worlds.run(play, worlds => {
    (grand, suds, plaza) = neighbors()
    _ = worlds.secretly(owner: grand.manager, outsiders: people_of([suds, plaza]), () => {
      _ = grand.use("some", grand, 4)
      grand.condemn("secret", grand, 10, "clean")
    })

    skip_ids()
    for prier in [suds, plaza] { pry(prier, grand, owner: grand) }
  })
}

test "a hotel can't tell what its laundry does with another hotel" {
  set_time_limit(10m)
  two_worlds.run(play, worlds => {
    (grand, suds, plaza) = neighbors()
    _ = worlds.secretly(owner: grand.manager, outsiders: people_of([plaza]), () => {
      _ = grand.count(suds.send(grand, 12, "settled"), 12)
      _ = grand.lose("secret", suds, 2, "clean")
      grand.count(suds.send(grand, 7, "secret"), 6)
    })

    skip_ids()
    for other in [grand, suds] { pry(plaza, other, owner: suds) }
  })
}

test "a receiver that accepts more than was sent learns nothing of the sender's stock" {
  set_time_limit(10m)
  two_worlds.run(play, worlds => {
    (grand, suds, plaza) = neighbors()
    id = suds.send(grand, 10, "short")
    _ = suds.count(id, 15, 2)
    _ = worlds.secretly_either(
      owner: suds.manager,
      outsiders: people_of([grand, plaza]),
      () => suds.use("secret", suds, 1),
      () => suds.use("secret", suds, suds.stock_of(suds)[0]),
    )

    _ = grand.count(id, 15)
    pry(grand, suds, owner: suds)
  })
}

test "a stocktake tells a laundry nothing of the hotel's own linen, and another hotel nothing" {
  set_time_limit(10m)
  two_worlds.run(play, worlds => {
    (grand, suds, plaza) = neighbors()
    rented = line(suds, 7, 1)
    _ = worlds.secretly_either(
      owner: grand.manager,
      outsiders: [suds.clerk, suds.manager, plaza.manager],
      () => grand.take_stock("secret", [rented]),
      () => grand.take_stock("secret", [line(grand, 3, 4), rented]),
    )

    for party in [suds, plaza] { _ = (party.approve(1), party.reject(1)) }
    skip_ids()
    pry(suds, grand, owner: grand)
  })
}
