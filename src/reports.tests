import keys
import server/scenarios
import ./helpers { act, association, new_trip, with_server }

with scenarios
with Keys, keys.KeyChecks = helpers.server_keys()

test "the association sees undelivered cargo and unpaid claims by terminal" {
  with_server(() => {
    closed = new_trip()
    closed.unload_slowly()
    closed.confirm_all()
    _ = act(
      closed.veghel.client,
      "dispute",
      closed.stoppage(closed.mill, "terminal", "22 08:00", "22 09:00"),
    )
    _ = closed.close()
    for reference in ["first", "second"] { _ = closed.pay(closed.mill, 1_000, reference) }
    _ = closed.pay(closed.brewery, 12_000, "in full")

    open = closed.again("again")
    _ = open.slip(open.wheat, 200_000, "25 08:00", "25 09:00")
    _ = open.slip(open.rye, 99_000, "25 09:00", "25 10:00")
    _ = open.shortage(open.rye, 1_000)
    open.confirm_all()
    _ = open.slip(open.wheat, 300_000, "25 10:00", "25 11:00")

    totals = association().get("/reports/terminals")
    expect totals.json_at("items.0")
      == `{"terminal_id":3,"name":"Veghel","undelivered_kg":300000,"shortage_kg":1000,`
        + `"unpaid_claims":1,"unpaid_cents":40000,"disputed_cents":6000}`
    expect totals.json_at("items.1")
      == `{"terminal_id":4,"name":"Lieshout","undelivered_kg":400000,"shortage_kg":0,`
        + `"unpaid_claims":0,"unpaid_cents":0,"disputed_cents":0}`

    lines = association().get("/reports/undelivered?terminal_id={open.veghel.id}")
    expect lines.int_at("items.size") == 1 and lines.text_at("items.0.goods") == "wheat"
    expect association().get("/reports/undelivered").int_at("items.size") == 2
  })
}

test "only the association sees the reports" {
  with_server(() => {
    trip = new_trip()
    for path in ["/reports/terminals", "/reports/undelivered", "/accounts"] {
      expect trip.skipper.get(path).status() == 403 and trip.veghel.client.get(path).status() == 403
      expect association().get(path).status() == 200
    }
  })
}
