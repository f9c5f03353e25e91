// What's the same from one route to the next: filters, limits, references and unknown ids.
import keys
import server/scenarios { Reply, TestClient }
import ./helpers { Party, line, new_item_type, sheet, summaries, with_rented_sheets }

with scenarios
with Keys, keys.KeyChecks = helpers.fake_keys()

fn references(client: TestClient, path: Str) -> List<Text> {
  summaries(client.get(path), ["reference"])
}

test "deliveries and entries are filtered by owner and by item type" {
  with_rented_sheets((grand, suds) => {
    towels = Party { ..copy grand, item_type: new_item_type("Towel") }
    _ = (towels.issue(30, "PO-9"), towels.send(suds, 10, "D-2"), grand.use("U-1", suds, 5))
    (grands, sheets) = ("owner_id={grand.id}", "item_type_id={sheet}")
    expect references(grand.clerk, "/deliveries?{grands}") == ["D-2"]
    expect references(grand.clerk, "/deliveries?{sheets}") == ["D-1"]
    expect references(grand.clerk, "/deliveries?{grands}&{sheets}") == []
    expect references(grand.clerk, "/movements?{sheets}") == ["U-1"]
    expect references(suds.clerk, "/movements?{sheets}") == ["PO-1", "U-1"]
    expect references(grand.clerk, "/movements?{grands}") == ["PO-9"]
    expect references(suds.clerk, "/movements?{grands}") == []
  })
}

test "a list's limit is from 1 to 100" {
  with_rented_sheets((_, suds) => {
    for path in ["/stock", "/movements", "/deliveries", "/deliveries/1/counts", "/stocktakes"] {
      for limit in [0, 101] {
        refused = suds.clerk.get("{path}?limit={limit}")
        expect refused.status() == 400 and refused.text_at("field") == "limit"
      }

      expect suds.clerk.get("{path}?limit=100").status() == 200
    }
  })
}

test "a body that lacks several fields is refused for the first of them" {
  with_rented_sheets((_, suds) => {
    for (client, path) in [(suds.manager, "/issues"), (suds.clerk, "/deliveries")] {
      expect client.post(path, "\{}").text_at("field") == "reference"
    }
  })
}

fn is_missing(reply: Reply, what: Str) -> Bool {
  reply.status() == 404 and reply.text_at("error") == "There's no such {what}."
}

test "an id that doesn't exist is named, unless the reference has been used" {
  with_rented_sheets((grand, suds) => {
    unknown = Party { ..copy suds, item_type: 99 }
    lines: List<Text> = [line(suds, 1, 0, unknown.item_type)]
    for reply in [
      unknown.issue(1, "new"),
      suds.clerk.post("/deliveries", unknown.docket("new", grand, suds, 1)),
      suds.take_stock("new", lines),
    ] {
      expect is_missing(reply, "item type")
    }

    nobody = Party { ..copy grand, id: 99, site: 99 }
    expect is_missing(suds.clerk.post("/deliveries", suds.docket("new", nobody, suds, 1)), "site")
    expect is_missing(suds.take_stock("new", [line(nobody, 1, 0, 99)]), "organization")

    expect suds.take_stock("S-1", [line(suds, 400)]).status() == 201
    for reply in [
      unknown.issue(1, "PO-1"),
      suds.clerk.post("/deliveries", unknown.docket("D-1", grand, suds, 1)),
      suds.take_stock("S-1", lines),
    ] {
      expect reply.status() == 409 and reply.text_at("code") == "reference_reused"
    }
  })
}

test "entries, deliveries and stocktakes each have their own references, compared exactly" {
  with_rented_sheets((grand, suds) => {
    expect suds.use("X", suds, 10).status() == 201
    expect suds.clerk.post("/deliveries", suds.docket("X", grand, suds, 20)).status() == 201
    expect suds.take_stock("X", [line(suds, 370, 10)]).status() == 201
    expect suds.wash("X", suds, 10).text_at("code") == "reference_reused"
    expect suds.wash("x", suds, 10).status() == 201
    expect suds.stock_of(suds) == [380, 0, 0, 0]
  })
}
