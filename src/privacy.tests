// Each test plays a scene twice, with a secret and without it, and fails if those who mustn't know
// are sent anything different, by any route. Two hotels share a laundry, and all three have
// dealings.
import keys
import server/scenarios { Reply, TestClient }
import server/two_worlds { Worlds }
import ./helpers { Party, admin, hotel_and_laundry, new_party, with_server }

with scenarios
with Keys, keys.KeyChecks = helpers.fake_keys()

fn play(scene: fn()) { with_server(scene) }

// Each hotel holds rented sheets, and has sent some of its own that aren't counted yet.
fn neighbors() -> (Party, Party, Party) {
  (grand, suds) = hotel_and_laundry()
  plaza = new_party("Plaza", "hotel")
  _ = suds.issue(40)
  for hotel in [grand, plaza] {
    _ = hotel.issue(20)
    _ = hotel.count(suds.send(hotel, 10, "rented to {hotel.id}"), 10)
    _ = hotel.send(suds, 5, "own")
  }

  (grand, suds, plaza)
}

fn people_of(parties: [Party]) -> List<TestClient> {
  parties.flat_map(party => [party.clerk, party.manager]) + [admin()]
}

test "a receiver that accepts more than was sent learns nothing of the sender's stock" {
  set_time_limit(10m)
  two_worlds.run(play, worlds => {
    (grand, suds, plaza) = neighbors()
    id = suds.send(grand, 10, "short")
    _ = suds.count(id, 15, 2)
    _ = worlds.secretly_either(
      owner: suds.manager,
      outsiders: people_of([grand, plaza]),
      () => suds.clerk.post("/uses", suds.entry("one", suds, 1)),
      () => suds.clerk.post("/uses", suds.entry("all", suds, suds.stock_of(suds)[0])),
    )

    _ = grand.count(id, 15)
  })
}
