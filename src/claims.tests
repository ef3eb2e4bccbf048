import keys
import tasks
import server/scenarios { Reply, kill, start, wait }
import ./contracts { pair_with_nights, plain, with_all_terms, with_nights }
import ./helpers { Trip, act, closed_with_broken_crane, new_trip, with_server }

with scenarios
with Keys, keys.KeyChecks = helpers.server_keys()

fn closed_trip() -> Trip {
  trip = new_trip()
  trip.unload_slowly()
  trip.confirm_all()
  trip.closed()
}

fn mills_claim(trip: Trip) -> (Int, Int) { trip.claims()[0] }

test "a claim stays as it was at closing, through a restart and the passing of time" {
  with_server(() => {
    trip = closed_trip()
    kill()
    wait(24h * 30)
    start([])
    expect mills_claim(trip) == (48_000, 0)

    for_terminal = trip.lieshout.client.get("/claims")
    expect for_terminal.int_at("items.size") == 1
    expect for_terminal.int_at("items.0.unpaid_cents") == 12_000
  })
}

test "disputes that are settled after closing move into the agreed claim, or out of it all" {
  with_server(() => {
    trip = new_trip()
    terminal = trip.veghel.client
    trip.unload_slowly()
    trip.confirm_all()
    crane = trip.stoppage(trip.mill, "terminal", "22 08:00", "22 09:00")
    silo = trip.stoppage(trip.mill, "terminal", "22 09:00", "22 09:30")
    rain = trip.stoppage(trip.mill, "rain", "22 10:00", "22 10:10")
    for entry in [crane, silo, rain] { _ = act(terminal, "dispute", entry) }
    expect trip.pay(trip.mill, 1, "too early").status() == 404
    expect trip.close().status() == 200
    expect mills_claim(trip) == (38_000, 10_000)
    expect trip.pay(trip.mill, 38_001, "too much").status() == 409

    _ = act(terminal, "confirm", crane)
    expect mills_claim(trip) == (44_000, 4_000)
    _ = act(trip.skipper, "concede", silo)
    expect mills_claim(trip) == (44_000, 1_000)
    _ = act(terminal, "release", rain)
    _ = act(trip.skipper, "withdraw", rain)
    expect mills_claim(trip) == (45_000, 0)
  })
}

type Ending = confirmed | conceded | withdrawn

// The stoppage is entered for the mill, and takes 30 euros of its time and 30 of the brewery's. If
// it's blamed on the terminal, all 60 are the mill's.
test "however a dispute ends after closing, each saved claim is the statement's" {
  set_time_limit(2m)
  (cause, ending) = (each("barge", "rain", "terminal"), each(Ending.all))
  is_one_terminal = each(true, false)
  with_server(() => {
    trip =
      new_trip(if is_one_terminal { with_all_terms().at_one_terminal() } else { with_all_terms() })
    terminal = trip.veghel.client
    trip.unload_slowly()
    trip.confirm_all()
    stoppage = trip.stoppage(trip.mill, cause, "24 09:30", "24 10:30")
    _ = act(terminal, "dispute", stoppage)
    expect trip.close().status() == 200

    issued: List<(Int, Int)> = match cause {
      "barge" => [(45_000, 0), (9_000, 0)]
      "terminal" => [(45_000, 6_000), (9_000, 0)]
      else => [(45_000, 3_000), if is_one_terminal { (9_000, 3_000) } else { (12_000, 0) }]
    }

    expect trip.claims() == issued

    wait(24h)
    replies: List<Reply> = match ending {
      :confirmed => [act(terminal, "confirm", stoppage)]
      :conceded => [act(trip.skipper, "concede", stoppage)]
      :withdrawn => [act(terminal, "release", stoppage), act(trip.skipper, "withdraw", stoppage)]
    }

    is_refused = cause != "rain" and ending == :withdrawn
    expect replies.all(reply => reply.status() == if is_refused { 409 } else { 200 })

    counts = ending == :withdrawn or (ending == :confirmed and cause == "terminal")
    settled = issued.map(((agreed, disputed)) => (agreed + if counts { disputed } else { 0 }, 0))
    expect trip.claims() == if is_refused { issued } else { settled }
  })
}

test "two late answers at once both reach the claims" {
  set_time_limit(5m)
  lead = each(-10..=10)
  with_server(() => {
    trip = new_trip()
    trip.unload_slowly()
    trip.confirm_all()
    crane = trip.stoppage(trip.mill, "terminal", "22 08:00", "22 09:00")
    silo = trip.stoppage(trip.brewery, "terminal", "24 11:00", "24 11:30")
    _ = act(trip.veghel.client, "dispute", crane)
    _ = act(trip.lieshout.client, "dispute", silo)
    expect trip.close().status() == 200

    // The skipper's answer saves every claim, so it could undo the terminal's.
    replies = helpers.overlap(lead, i => if i == 0 {
      act(trip.veghel.client, "confirm", crane)
    } else {
      act(trip.skipper, "concede", silo)
    })

    expect replies.all(reply => reply.status() == 200)
    expect trip.claims() == [(48_000, 0), (9_000, 0)]
  })
}

test "payments are recorded once each, up to the agreed amount" {
  with_server(() => {
    trip = closed_trip()
    first = trip.pay(trip.brewery, 5_000, "bank 1")
    expect trip.pay(trip.brewery, 5_000, "bank 1").text_at("code") == "duplicate"
    expect trip.pay(trip.brewery, each(7_001, Int.max_value()), "bank 2").status() == 409
    expect trip.pay(trip.brewery, 7_000, "bank 2").status() == 201
    expect trip.skipper.get("/claims?only_unpaid=true").int_at("items.size") == 1

    path = "/claims/{trip.brewery}/payments"
    expect trip.lieshout.client.get(path).int_at("items.size") == 2
    expect trip.veghel.client.get(path).status() == 404
    expect trip.lieshout.client.post(path, `{"cents":1,"reference":"x"}`).status() == 403

    expect trip.skipper.delete("/payments/{first.int_at("id")}").status() == 204
    expect trip.skipper.get("/claims?terminal_id={trip.lieshout.id}").int_at("items.0.unpaid_cents")
      == 5_000
  })
}

test "only its skipper deletes a payment, which frees its amount and its reference" {
  with_server(() => {
    trip = new_trip(plain).unloaded().closed()
    unpaid = "/claims?only_unpaid=true"
    path = "/payments/{trip.pay(trip.mill, 60_000, "B-1").int_at("id")}"
    expect trip.skipper.get(unpaid).int_at("items.size") == 0

    for (client, status) in [
      (trip.veghel.client, 403),
      (helpers.add_account("bo", "skipper").client, 404),
      (trip.skipper, 204),
      (trip.skipper, 404),
    ] {
      expect client.delete(path).status() == status
    }

    expect trip.skipper.get(unpaid).int_at("items.0.unpaid_cents") == 60_000
    expect trip.pay(trip.mill, 25_000, "B-1").status() == 201
    expect trip.skipper.get(unpaid).int_at("items.0.unpaid_cents") == 35_000
  })
}

test "two payments at once can't overpay a claim" {
  with_server(() => {
    trip = closed_trip()
    statuses = tasks.map_index(2, i => trip.pay(trip.brewery, 7_000, "bank {i}").status())
    expect statuses.has(201) and statuses.has(409)
  })
}

test "whatever fails during closing, the voyage has its claims exactly if it's closed" {
  set_time_limit(5m)
  with_server(() => {
    trip = new_trip()
    trip.unload_slowly()
    trip.confirm_all()
    _ = simulate(() => trip.close())
    is_closed = trip.skipper.get("/voyages/{trip.id}").contains("closed_at")
    expect trip.skipper.get("/claims").int_at("items.size") == if is_closed { 2 } else { 0 }
  })
}

// ## A terminal's stoppage shows where the barge lay

test "a receiver pays for its own terminal's stoppage, and not for another's" {
  with_server(() => {
    (trip, _) = closed_with_broken_crane("confirm")
    expect trip.claims() == [(6_000, 0), (72_000, 0)]
    shown = trip.statement()
    expect [0, 1].map(i => shown.int_at("deliveries.{i}.minutes.counted")) == [300, 960]
  })
}

test "after closing, a terminal's disputed stoppage can only be confirmed or conceded" {
  is_confirmed = each(true, false)
  with_server(() => {
    (trip, crane) = closed_with_broken_crane("dispute")
    terminal = trip.lieshout.client
    expect act(terminal, "release", crane).text_at("code") == "voyage_closed"
    expect act(trip.skipper, "withdraw", crane).text_at("code") == "voyage_closed"
    expect trip.claims() == [(6_000, 0), (0, 72_000)]

    _ = if is_confirmed {
      act(terminal, "confirm", crane)
    } else {
      act(trip.skipper, "concede", crane)
    }

    expect trip.claims() == [(6_000, 0), (if is_confirmed { 72_000 } else { 0 }, 0)]
  })
}

table owed_for_refused_cargo(has_notice: Bool, has_stoppage: Bool) -> (Int, Int) {
  true | true => (192_000, 12_000)
  _    | _    => (0, 222_000)
}

test "a receiver that refuses its cargo pays for its stoppage, once its clock has started" {
  (has_notice, has_stoppage) = (each(true, false), each(true, false))
  with_server(() => {
    trip = new_trip(pair_with_nights)
    if has_notice { _ = trip.notice(trip.mill, "02 06:00") }
    if has_stoppage {
      _ = trip.stoppage(trip.mill, "terminal", "02 06:00", "05 06:00")
    }

    _ = trip.notice(trip.brewery, "02 07:00")
    _ = trip.shortage(trip.wheat, 500_000)
    _ = trip.slip(trip.barley, 500_000, "05 08:00", "05 12:00")
    trip.confirm_all()
    expect trip.close().status() == 200

    (mill, brewery) = owed_for_refused_cargo(has_notice, has_stoppage)
    expect trip.claims() == [(mill, 0), (brewery, 0)]
  })
}

test "a clock that has stopped runs during a terminal's stoppage, and not in the gap before it" {
  with_server(() => {
    trip = new_trip(with_nights)
    _ = trip.notice(trip.mill, "02 06:00")
    _ = trip.slip(trip.wheat, 500_000, "02 06:00", "02 10:00")
    trip.confirm_all()
    _ = act(
      trip.veghel.client,
      "dispute",
      trip.stoppage(trip.mill, "terminal", "02 12:00", "02 14:00"),
    )
    expect trip.close().status() == 200
    expect trip.claims() == [(18_000, 12_000)]
    expect trip.statement().json_at("deliveries.0.timesheet")
      == `[{"starts_at":"2026-11-02T05:00:00.000Z","ends_at":"2026-11-02T09:00:00.000Z","treatment":"counted"},`
        + `{"starts_at":"2026-11-02T11:00:00.000Z","ends_at":"2026-11-02T13:00:00.000Z","treatment":"disputed"}]`
  })
}
