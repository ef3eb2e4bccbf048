import keys
import server/scenarios { wait }
import ./helpers { act, new_trip, with_server }

with scenarios
with Keys, keys.KeyChecks = helpers.server_keys()

test "a receiver pays for its own working hours, and not for the time that it queued" {
  with_server(() => {
    trip = new_trip()
    trip.unload_slowly()
    expect trip.amounts() == [(0, 0), (0, 0)]
    expect trip.statement().int_at("deliveries.0.cargo.0.unconfirmed_kg") == 500_000

    trip.confirm_all()
    expect trip.amounts() == [(48_000, 0), (12_000, 0)]
    shown = trip.statement()
    expect shown.json_at("deliveries.0.minutes")
      == `{"counted":840,"disputed":0,"barge":0,"holiday":1440,"night":720,"conceded":0,"rain":0}`
    expect shown.int_at("deliveries.0.timesheet.size") == 5
    expect shown.json_at("deliveries.1.timesheet")
      == `[{"starts_at":"2027-02-24T09:00:00.000Z","ends_at":"2027-02-24T15:00:00.000Z","treatment":"counted"}]`

    for_terminal = trip.lieshout.client.get("/voyages/{trip.id}/statement")
    expect for_terminal.int_at("deliveries.size") == 1
    expect for_terminal.json_at("deliveries.0") == shown.json_at("deliveries.1")
    expect new_trip(skipper: "bo").skipper.get("/voyages/{trip.id}/statement").status() == 404
  })
}

test "rain and the barge's delays are free, and a disputed stoppage has its own price" {
  with_server(() => {
    trip = new_trip()
    trip.unload_slowly()
    trip.confirm_all()

    _ = trip.stoppage(trip.mill, "barge", "24 09:30", "24 10:30")
    expect trip.amounts() == [(45_000, 0), (9_000, 0)]
    _ = trip.stoppage(trip.mill, "rain", "22 08:00", "22 09:00")
    expect trip.amounts() == [(39_000, 0), (9_000, 0)]

    crane = trip.stoppage(trip.mill, "terminal", "22 10:00", "22 12:00")
    expect trip.amounts() == [(39_000, 0), (9_000, 0)]
    _ = act(trip.veghel.client, "dispute", crane)
    expect trip.amounts() == [(27_000, 12_000), (9_000, 0)]
    _ = act(trip.skipper, "concede", crane)
    expect trip.amounts() == [(27_000, 0), (9_000, 0)]
  })
}

test "the clock runs while cargo is aboard, and a shortage stops it at the last unloading" {
  with_server(() => {
    trip = new_trip()
    _ = trip.slip(trip.barley, 399_000, "26 08:00", "26 13:00")
    trip.confirm_all()

    // 10 hours on Friday, 12 on Saturday, none on Sunday and 4 on Monday, of which 4 are allowed.
    expect trip.amounts() == [(0, 0), (22 * 6_000, 0)]
    wait(1h)
    expect trip.amounts() == [(0, 0), (23 * 6_000, 0)]
    _ = trip.shortage(trip.barley, 1_000)
    expect trip.amounts() == [(0, 0), (6_000, 0)]
  })
}

test "a slip that's unanswered or disputed leaves the clock running" {
  is_disputed = each(false, true)
  with_server(() => {
    trip = new_trip()
    _ = trip.notice(trip.mill, "26 07:00")
    _ = trip.notice(trip.brewery, "26 08:00")
    _ = trip.slip(trip.barley, 400_000, "27 12:00", "27 14:00")
    _ = trip.shortage(trip.wheat, 500_000)
    trip.confirm_all()

    // The mill has 10 hours on Friday, 10 on Saturday and 4 on Monday, of which 6 are allowed. The
    // brewery has only the 2 in which it was unloaded.
    expect trip.amounts() == [(18 * 6_000, 0), (0, 0)]
    last = trip.slip(trip.rye, 100_000, "27 10:00", "27 12:00")
    if is_disputed {
      expect act(trip.veghel.client, "dispute", last).status() == 200
    }

    expect trip.amounts() == [(18 * 6_000, 0), (0, 0)]

    _ = act(trip.veghel.client, "confirm", last)
    expect trip.amounts() == [(10 * 6_000, 0), (0, 0)]
  })
}
