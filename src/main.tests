// These tests find each route by themselves, including any that are added later.
import server/access_test { Customer }
import server/request_search
import server/scenarios
import ./contracts { with_all_terms }
import ./helpers { act, with_server }

with scenarios
with Keys, keys.KeyChecks = helpers.server_keys()

// A skipper and a terminal. One voyage gets as far as a ruling and a payment. A second has an
// entry to answer, and a third is ready to close.
fn set_up_customer(name: Str) -> Customer {
  trip = helpers.new_trip(with_all_terms(name), name)
  terminal = trip.veghel.client
  _ = trip.shortage(trip.wheat, 500_000)
  _ = trip.shortage(trip.barley, 400_000)
  _ = act(terminal, "confirm", trip.slip(trip.rye, 100_000, "22 08:00", "22 18:00"))
  crane = trip.stoppage(trip.mill, "terminal", "22 08:00", "22 09:00")
  rain = trip.stoppage(trip.mill, "rain", "22 09:00", "22 10:00")
  silo = trip.stoppage(trip.mill, "terminal", "22 10:00", "22 11:00")
  for entry in [crane, rain, silo] { _ = act(terminal, "dispute", entry) }
  _ = trip.close()
  expect helpers.uphold(silo).status() == 200
  expect act(terminal, "release", rain).status() == 200
  expect trip.pay(trip.mill, 1_000, "{name} bank").status() == 201

  second = trip.again(with_all_terms("{name} second"))
  _ = second.notice(second.mill, "22 07:00")
  third = trip.again(with_all_terms("{name} third"))
  for (line, kg) in [(third.wheat, 500_000), (third.rye, 100_000), (third.barley, 400_000)] {
    _ = third.shortage(line, kg)
  }

  Customer {
    people: [trip.skipper, terminal],
    staff: [helpers.association()],
    staff_only: ["/accounts/*", "/reports/*", "/entries/:id/ruling"],
  }
}

test "each route keeps one voyage's parties away from another's" {
  set_time_limit(10m)
  access_test.run(with_server, set_up_customer, [
    // Any skipper may carry cargo to any terminal.
    :shared("/terminals"),
    :shared_input("POST /voyages", "terminal_id"),
  ])
}

// A seed takes most of a minute, so all 128 would take half an hour.
type Seed = request_search.Seed where it < 8

test "no sequence of requests breaks a rule of the database or gets a 500" (seed: Seed) {
  set_time_limit(10m)
  request_search.run(with_server, seed, set_up_customer, requests: 200)
}
