import keys
import server/scenarios { Reply, move_clock }
import ./contracts { pair_with_nights, with_all_terms }
import ./helpers { act, association, new_trip, with_server }

with scenarios
with Keys, keys.KeyChecks = helpers.server_keys()

test "the association sees undelivered cargo and unpaid claims by terminal" {
  with_server(() => {
    closed = new_trip()
    closed.unload_slowly()
    closed.confirm_all()
    _ = act(
      closed.veghel.client,
      "dispute",
      closed.stoppage(closed.mill, "terminal", "22 08:00", "22 09:00"),
    )
    _ = closed.close()
    for reference in ["first", "second"] { _ = closed.pay(closed.mill, 1_000, reference) }
    _ = closed.pay(closed.brewery, 12_000, "in full")

    open = closed.again(with_all_terms("again"))
    _ = open.slip(open.wheat, 200_000, "25 08:00", "25 09:00")
    _ = open.slip(open.rye, 99_000, "25 09:00", "25 10:00")
    _ = open.shortage(open.rye, 1_000)
    open.confirm_all()
    _ = open.slip(open.wheat, 300_000, "25 10:00", "25 11:00")

    totals = association().get("/reports/terminals")
    expect totals.json_at("items.0")
      == `{"terminal_id":3,"name":"Veghel","undelivered_kg":300000,"shortage_kg":1000,`
        + `"unpaid_claims":1,"unpaid_cents":40000,"disputed_cents":6000,"awaiting_ruling":1}`
    expect totals.json_at("items.1")
      == `{"terminal_id":4,"name":"Lieshout","undelivered_kg":400000,"shortage_kg":0,`
        + `"unpaid_claims":0,"unpaid_cents":0,"disputed_cents":0,"awaiting_ruling":0}`

    lines = association().get("/reports/undelivered?terminal_id={open.veghel.id}")
    expect lines.int_at("items.size") == 1 and lines.text_at("items.0.goods") == "wheat"
    expect association().get("/reports/undelivered").int_at("items.size") == 2
  })
}

fn column(page: Reply, field: Str) -> List<Int> {
  List.filled_by(page.int_at("items.size"), i => page.int_at("items.{i}.{field}"))
}

fn listed(query: Str = "") -> List<Int> {
  column(association().get("/reports/disputes{query}"), "id")
}

fn awaiting() -> List<Int> {
  column(association().get("/reports/terminals"), "awaiting_ruling")
}

test "an unanswered entry is reported from 168 hours after it was entered, until it's ruled on" {
  with_server(() => {
    trip = new_trip(pair_with_nights).unloaded()
    slip = trip.slip(trip.barley, 500_000, "03 06:00", "03 12:00")
    move_clock(168h - 1m)
    expect listed() == [] and awaiting() == [0, 0]

    move_clock(1m)
    expect listed() == [slip.int_at("id")] and awaiting() == [0, 1]
    expect listed("?terminal_id={trip.veghel.id}") == []
    expect listed("?terminal_id={trip.lieshout.id}") == [slip.int_at("id")]
    expect association().get("/reports/disputes").json_at("items.0")
      == slip.body.trim_suffix("}")
        + `,"voyage_id":1,"reference":"26-01","barge":"Vertrouwen","terminal_id":4,"receiver":"brewery"}`

    expect helpers.uphold(slip).status() == 200
    expect listed() == [] and awaiting() == [0, 0]
  })
}

test "disputes on open and closed voyages are listed by id, in pages" {
  with_server(() => {
    closed = new_trip()
    open = closed.again(with_all_terms("again"))
    closed.unload_slowly()
    closed.confirm_all()
    ids = [
      open.notice(open.mill, "25 08:00"),
      closed.stoppage(closed.mill, "barge", "22 08:00", "22 09:00"),
      open.slip(open.rye, 1, "24 08:00", "24 09:00"),
    ].map(entry => open.disputed(entry).int_at("id"))
    expect closed.close().status() == 200

    first = association().get("/reports/disputes?limit=2")
    expect column(first, "id") == ids[..2]
    expect listed("?limit=2&after={first.text_at("next")}") == ids[2..]
    expect awaiting() == [3, 0]
  })
}

test "only the association sees the reports" {
  with_server(() => {
    trip = new_trip()
    for path in ["/reports/terminals", "/reports/undelivered", "/reports/disputes", "/accounts"] {
      expect trip.skipper.get(path).status() == 403 and trip.veghel.client.get(path).status() == 403
      expect association().get(path).status() == 200
    }
  })
}
