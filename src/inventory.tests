import keys
import server/scenarios
import ./helpers { Party, new_item_type, pages_of, summaries, with_rented_sheets }

with scenarios
with Keys, keys.KeyChecks = helpers.fake_keys()

test "stock is listed once each, in order of owner, item type and site" {
  with_rented_sheets((grand, suds) => {
    towels = Party { ..copy suds, item_type: new_item_type("Towel") }
    _ = towels.issue(20)
    pages = pages_of(suds.clerk, "/stock", limit: 1)
    expect pages.map(page => summaries(page, ["owner_id", "item_type_id", "site_id", "clean"])) == [
      ["{suds.id} {helpers.sheet} {grand.site} 100"],
      ["{suds.id} {helpers.sheet} {suds.site} 400"],
      ["{suds.id} {towels.item_type} {suds.site} 20"],
    ]
  })
}
