// Sets two terminals of one voyage against each other. Each scene is played with and without a
// secret at one terminal, and the other has to get the same reply from every route.
import keys
import server/scenarios { Reply }
import server/two_worlds { Worlds }
import ./contracts { with_all_terms }
import ./helpers { Trip, act, new_trip, with_server }

with scenarios
with Keys, keys.KeyChecks = helpers.server_keys()

// Gives the mill a stoppage of each status. They all fall in the brewery's unloading, where
// they could show as breaks in its timesheet.
fn add_stoppages(trip: Trip) -> Reply {
  terminal = trip.veghel.client
  _ = act(terminal, "confirm", trip.stoppage(trip.mill, "rain", "24 14:05", "24 14:10"))
  silo = trip.stoppage(trip.mill, "terminal", "24 14:15", "24 14:20")
  _ = act(terminal, "dispute", silo)
  _ = act(trip.skipper, "concede", silo)
  belt = trip.disputed(trip.stoppage(trip.mill, "terminal", "24 14:21", "24 14:24"))
  expect helpers.uphold(belt, [trip.time_value("ends_at", "24 14:22")]).status() == 200
  delay = trip.stoppage(trip.mill, "barge", "24 14:25", "24 14:30")
  expect act(trip.skipper, "withdraw", delay).status() == 200
  crane = trip.stoppage(trip.mill, "terminal", "24 14:35", "24 14:40")
  expect act(terminal, "dispute", crane).status() == 200
  crane
}

fn ask_about(edit worlds: Worlds, trip: Trip) {
  worlds.also_get([
    "/entries?voyage_id={trip.id}&limit=1",
    "/entries?status=disputed",
    "/claims?terminal_id={trip.veghel.id}",
    "/claims?terminal_id={trip.lieshout.id}",
    "/claims?only_unpaid=true&limit=1",
  ])
}

test "a terminal can't tell what's entered and disputed at the one before it" {
  set_time_limit(10m)
  two_worlds.run(with_server, worlds => {
    trip = new_trip()
    trip.unload_slowly()
    _ = trip.stoppage(trip.brewery, "rain", "24 11:00", "24 12:00")
    _ = worlds.secretly(
      owner: trip.veghel.client,
      outsiders: [trip.lieshout.client],
      () => add_stoppages(trip),
    )

    // This comes last, or the barge's delay couldn't be withdrawn.
    trip.confirm_all(skips_stoppages: true)
    ask_about(edit worlds, trip)
  })
}

// The mill is waiting, and the second delivery has a slip and a shortage of `kg` between them.
fn start_unloading(trip: Trip, contract: Str, kg: Int) -> Reply {
  added = trip.skipper.post("/voyages", contract)
  (mill, line) = (added.int_at("deliveries.0.id"), added.int_at("lines.2.id"))
  expect act(trip.veghel.client, "confirm", trip.notice(mill, "22 07:00")).status() == 200
  expect trip.slip(line, kg - 1, "22 10:00", "22 11:00").status() == 201
  expect trip.shortage(line, 1).status() == 200
  added
}

test "a terminal can't tell the next one's receiver or cargo, or how much of it is left" {
  set_time_limit(10m)
  two_worlds.run(with_server, worlds => {
    trip = new_trip()
    plain = with_all_terms("second").body(trip.veghel.id, trip.lieshout.id)
    other = plain
      .replace("second brewery", "maltings")
      .replace(
        `"barley","loaded_kg":400000`,
        `"hops","loaded_kg":1000},{"goods":"oats","loaded_kg":399000`,
      )

    _ = worlds.secretly_either(
      owner: trip.lieshout.client,
      outsiders: [trip.veghel.client],
      () => start_unloading(trip, plain, 900),
      () => start_unloading(trip, other, 5),
    )

    rain = trip.stoppage(trip.mill, "rain", "22 10:00", "22 11:00")
    expect act(trip.veghel.client, "dispute", rain).status() == 200
  })
}

test "a terminal can't tell how another's claim is settled and paid" {
  set_time_limit(10m)
  two_worlds.run(with_server, worlds => {
    trip = new_trip()
    trip.unload_slowly()
    trip.confirm_all()

    // Veghel has disputes too, and each answer to one prices the voyage again.
    silo = trip.stoppage(trip.mill, "terminal", "22 08:00", "22 09:00")
    rain = trip.stoppage(trip.mill, "rain", "22 09:00", "22 10:00")
    for entry in [silo, rain] { _ = act(trip.veghel.client, "dispute", entry) }
    crane = trip.stoppage(trip.brewery, "terminal", "24 09:30", "24 11:00")
    _ = act(trip.lieshout.client, "dispute", crane)
    expect trip.close().status() == 200
    _ = worlds.secretly(owner: trip.lieshout.client, outsiders: [trip.veghel.client], () => {
      expect act(trip.lieshout.client, "confirm", crane).status() == 200
      paid = trip.pay(trip.brewery, 12_000, "in full")
      expect paid.status() == 201
      paid
    })

    expect act(trip.veghel.client, "release", rain).status() == 200
    expect act(trip.veghel.client, "release", silo).status() == 409
    expect act(trip.veghel.client, "release", crane).status() == 404
    ask_about(edit worlds, trip)
  })
}
