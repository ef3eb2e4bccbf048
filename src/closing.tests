import keys
import tasks
import server/scenarios
import server/test_db
import ./helpers { act, new_trip, with_server }

with scenarios
with Keys, keys.KeyChecks = helpers.server_keys()

test "a voyage closes only when its last kilogram is accounted for" {
  with_server(() => {
    trip = new_trip()
    _ = trip.slip(trip.wheat, 500_000, "22 08:00", "22 12:00")
    _ = trip.slip(trip.rye, 99_999, "22 12:00", "22 13:00")
    _ = trip.shortage(trip.barley, 400_000)
    expect trip.close().text_at("code") == "unsettled_entries"
    trip.confirm_all()
    expect trip.close().text_at("code") == "cargo_unaccounted"

    last = trip.slip(trip.rye, 1, "22 13:00", "22 13:01")
    _ = act(trip.veghel.client, "dispute", last)
    expect trip.close().text_at("code") == "unsettled_entries"
    _ = act(trip.skipper, "withdraw", last)
    _ = trip.shortage(trip.rye, 1)

    expect trip.veghel.client.post("/voyages/{trip.id}/close", "").status() == 403
    expect trip.close().text_at("closed_at").starts_with("2027-03-01")
    expect trip.close().text_at("code") == "voyage_closed"
  })
}

test "after closing, only a disputed stoppage can change" {
  with_server(() => {
    trip = new_trip()
    terminal = trip.veghel.client
    trip.unload_slowly()
    rain = trip.stoppage(trip.mill, "rain", "22 08:00", "22 09:00")
    trip.confirm_all()
    hatch = trip.stoppage(trip.mill, "barge", "22 09:00", "22 10:00")
    _ = act(terminal, "dispute", hatch)
    for entry in [rain, hatch] { expect act(terminal, "release", entry).status() == 200 }
    expect trip.close().status() == 200

    for refused in [
      act(trip.skipper, "withdraw", rain),
      act(trip.skipper, "withdraw", hatch),
      trip.stoppage(trip.mill, "rain", "22 10:00", "22 11:00"),
      trip.shortage(trip.rye, 0),
      trip.skipper.delete("/voyages/{trip.id}"),
    ] {
      expect refused.text_at("code") == "voyage_closed"
    }

    expect act(terminal, "confirm", hatch).status() == 200
  })
}

test "closing can't race with taking back a shortage" {
  with_server(() => {
    trip = new_trip()
    for (line, kg) in [(trip.wheat, 500_000), (trip.rye, 100_000), (trip.barley, 400_000)] {
      _ = trip.shortage(line, kg)
    }

    statuses = simulate(only: [], () => {
      tasks.map_index(2, i => if i == 0 {
        trip.close().status()
      } else {
        trip.shortage(trip.rye, 0).status()
      })
    })

    expect statuses.has(200) and statuses.has(409)
  })
}

test "the database itself won't close a voyage that has cargo aboard" {
  with_server(() => {
    trip = new_trip()
    with db.Pool = db.new_pool(), db.Db = test_db.of_scene() {
      expect db.execute("update voyage set closed_at = now()") fails error.Error { status: 500, .. }
    }

    expect not trip.skipper.get("/voyages/{trip.id}").contains("closed_at")
  })
}

test "a voyage can be deleted once its entries are withdrawn" {
  with_server(() => {
    trip = new_trip()
    slip = trip.slip(trip.rye, 1, "22 13:00", "22 14:00")
    expect trip.skipper.delete("/voyages/{trip.id}").text_at("code") == "has_entries"
    _ = act(trip.skipper, "withdraw", slip)
    expect new_trip("bo").skipper.delete("/voyages/{trip.id}").status() == 404
    expect trip.skipper.delete("/voyages/{trip.id}").status() == 204
    expect trip.statement().status() == 404
  })
}
