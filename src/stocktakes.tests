import keys
import server/scenarios
import ./helpers { figures, line, new_item_type, new_party, stocktake_ids, with_rented_sheets }

with scenarios
with Keys, keys.KeyChecks = helpers.fake_keys()

test "an owner sees only the stocktakes and the lines that name its linen" {
  with_rented_sheets((grand, suds) => {
    (towel, plaza) = (new_item_type("Towel"), new_party("Plaza", "hotel"))
    _ = grand.take_stock("both", [line(suds, 90), line(grand, 45, 0, towel)])
    _ = grand.take_stock("towels", [line(grand, 45, 0, towel)])
    for staff in [grand.clerk, grand.manager] {
      expect figures(staff.get("/stocktakes/1"), ["owner_id"]) == [[grand.id], [suds.id]]
      expect stocktake_ids(staff) == [1, 2]
    }

    for staff in [suds.clerk, suds.manager] {
      expect figures(staff.get("/stocktakes/1"), ["owner_id", "clean"]) == [[suds.id, 90]]
      expect staff.get("/stocktakes/2").status() == 404 and stocktake_ids(staff) == [1]
    }

    expect plaza.manager.get("/stocktakes/1").status() == 404 and stocktake_ids(plaza.manager) == []
    expect helpers.admin().get("/stocktakes/1").status() == 403
  })
}

test "stocktakes are listed once each, without their lines, a page at a time" {
  with_rented_sheets((grand, suds) => {
    lines: List<Text> = [line(suds, 1), line(suds, 1, 0, new_item_type("Towel"))]
    for (party, month) in [(grand, "May"), (suds, "May"), (grand, "June")] {
      _ = party.take_stock(month, lines)
    }

    first = suds.clerk.get("/stocktakes?limit=2")
    expect first.int_at("items.size") == 2 and not first.body.contains("lines")
    expect stocktake_ids(suds.clerk, "?after={first.text_at("next")}") == [3]
    expect stocktake_ids(suds.clerk, "?site_id={grand.site}") == [1, 3]
    expect stocktake_ids(grand.clerk, "?site_id={suds.site}") == []
    expect stocktake_ids(suds.clerk, "?status=open") == [1, 2, 3]
    expect stocktake_ids(suds.clerk, "?status=approved") == []
    expect suds.clerk.get("/stocktakes?status=lost").status() == 400
  })
}
