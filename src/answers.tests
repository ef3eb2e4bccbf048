import keys
import tasks
import server/scenarios { Reply }
import ./contracts { Contract, pair_with_nights, plain, plain_pair, with_all_terms, with_nights }
import ./helpers { Trip, new_trip, with_server }

with scenarios
with Keys, keys.KeyChecks = helpers.server_keys()

test "only the terminal of the delivery answers, and only its skipper withdraws" {
  with_server(() => {
    (trip, other) = (new_trip(), new_trip(skipper: "bo"))
    rain = trip.stoppage(trip.mill, "rain", "22 09:00", "22 10:00")
    for action in ["confirm", "dispute", "release"] {
      expect helpers.act(trip.skipper, action, rain).status() == 403
      expect helpers.act(helpers.association(), action, rain).status() == 403
      expect helpers.act(trip.lieshout.client, action, rain).status() == 404
    }

    for action in ["concede", "withdraw"] {
      expect helpers.act(trip.veghel.client, action, rain).status() == 403
      expect helpers.act(other.skipper, action, rain).status() == 404
    }

    expect helpers.act(trip.skipper, "withdraw", rain).text_at("status") == "withdrawn"
    expect helpers.act(trip.veghel.client, "confirm", rain).text_at("code") == "wrong_status"
  })
}

test "a disputed slip is withdrawn and entered again, and a confirmed one takes both sides" {
  with_server(() => {
    trip = new_trip()
    terminal = trip.veghel.client
    wrong = trip.slip(trip.rye, 100_000, "22 08:00", "22 09:00")
    expect helpers.act(terminal, "dispute", wrong).text_at("dispute_reason")
      == "Our log says otherwise."
    expect helpers.act(trip.skipper, "concede", wrong).status() == 409
    expect helpers.act(trip.skipper, "withdraw", wrong).status() == 200

    right = trip.slip(trip.rye, 99_000, "22 08:00", "22 09:00")
    expect helpers.act(terminal, "release", right).status() == 409
    expect helpers.act(terminal, "confirm", right).text_at("status") == "confirmed"
    expect helpers.act(terminal, "dispute", right).status() == 409
    expect helpers.act(trip.skipper, "withdraw", right).status() == 409
    expect helpers.act(terminal, "release", right).text_at("status") == "confirmed"
    expect helpers.act(trip.skipper, "withdraw", right).text_at("status") == "withdrawn"
  })
}

test "a skipper can concede a disputed stoppage, but not make it go away" {
  with_server(() => {
    trip = new_trip()
    crane = trip.stoppage(trip.mill, "terminal", "22 09:00", "22 10:00")
    expect helpers.act(trip.veghel.client, "dispute", crane).status() == 200
    expect helpers.act(trip.skipper, "withdraw", crane).status() == 409
    expect helpers.act(trip.skipper, "concede", crane).text_at("status") == "conceded"
    expect helpers.act(trip.skipper, "withdraw", crane).status() == 409
  })
}

test "when a confirmation and a withdrawal race, one of them wins" {
  with_server(() => {
    trip = new_trip()
    notice = trip.notice(trip.mill, "22 07:00")
    sides = [(trip.veghel.client, "confirm"), (trip.skipper, "withdraw")]
    statuses = tasks.map_index(2, i => helpers.act(sides[i].0, sides[i].1, notice).status())
    expect statuses.has(200) and statuses.has(409)
    expected = if statuses[0] == 200 { "confirmed" } else { "withdrawn" }
    expect trip.skipper.get("/entries").text_at("items.0.status") == expected
  })
}

// ## A barge's delay that a terminal relied on

test "once a slip is confirmed, a barge's delay on its clock needs that terminal's release" {
  with_server(() => {
    trip = new_trip(with_nights)
    terminal = trip.veghel.client
    _ = helpers.act(terminal, "confirm", trip.notice(trip.mill, "02 06:00"))
    first = trip.stoppage(trip.mill, "barge", "02 07:00", "02 16:00")
    slip = trip.slip(trip.wheat, 500_000, "02 06:00", "02 16:00")
    expect helpers.act(trip.skipper, "withdraw", first).status() == 200

    delay = trip.stoppage(trip.mill, "barge", "02 07:00", "02 16:00")
    _ = helpers.act(terminal, "confirm", slip)
    refused = helpers.act(trip.skipper, "withdraw", delay)
    expect trip.agreed_cents(0) == 0
    expect refused.status() == 409 and refused.text_at("code") == "delay_relied_on"

    _ = helpers.act(terminal, "confirm", delay)
    expect helpers.act(trip.skipper, "withdraw", delay).text_at("code") == "wrong_status"
    _ = helpers.act(terminal, "release", delay)
    expect helpers.act(trip.skipper, "withdraw", delay).status() == 200
    expect trip.agreed_cents(0) == 54_000
  })
}

test "one terminal's release of a barge's delay can't cost another" {
  with_server(() => {
    trip = new_trip(pair_with_nights)
    _ = trip.slip(trip.wheat, 500_000, "02 06:00", "02 10:00")
    slip = trip.slip(trip.barley, 500_000, "03 06:00", "03 16:00")
    monday = trip.stoppage(trip.mill, "barge", "02 07:00", "02 08:00")
    tuesday = trip.stoppage(trip.mill, "barge", "03 08:00", "03 12:00")
    trip.confirm_all()
    for delay in [monday, tuesday] { _ = helpers.act(trip.veghel.client, "release", delay) }
    expect helpers.act(trip.skipper, "withdraw", monday).status() == 200
    refused = helpers.act(trip.skipper, "withdraw", tuesday)
    expect trip.agreed_cents(1) == 12_000
    expect refused.text_at("code") == "delay_relied_on"

    // The other terminal agrees by releasing its slip, which has to be withdrawn first.
    expect helpers.act(trip.lieshout.client, "release", tuesday).status() == 404
    _ = helpers.act(trip.lieshout.client, "release", slip)
    expect helpers.act(trip.skipper, "withdraw", tuesday).text_at("code") == "delay_relied_on"
    _ = helpers.act(trip.skipper, "withdraw", slip)
    expect helpers.act(trip.skipper, "withdraw", tuesday).status() == 200
  })
}

test "a terminal's release of a barge's delay covers all of its deliveries" {
  with_server(() => {
    trip = new_trip(with_all_terms().at_one_terminal())
    trip.unload_slowly()
    delay = trip.stoppage(trip.mill, "barge", "24 09:00", "24 14:00")
    trip.confirm_all()
    _ = helpers.act(trip.veghel.client, "release", delay)
    expect helpers.act(trip.skipper, "withdraw", delay).status() == 200
  })
}

// The clock runs from 08:00 to 10:00, and during a stoppage from 12:00 to 14:00. With cargo still
// aboard, it never stops.
test "a barge's delay is relied on exactly if a minute of it is on the clock" {
  is_aboard = each(false, true)
  with_server(() => {
    trip = new_trip(with_nights)
    _ = trip.slip(trip.wheat, if is_aboard { 1 } else { 500_000 }, "02 08:00", "02 10:00")
    trip.confirm_all()
    _ = trip.stoppage(trip.mill, "terminal", "02 12:00", "02 14:00")
    for (from, to, is_relied_on) in [
      ("02 06:00", "02 08:00", false),
      ("02 06:00", "02 08:01", true),
      ("02 09:59", "02 12:00", true),
      ("02 10:00", "02 12:00", is_aboard),
      ("02 10:00", "02 12:01", true),
      ("02 14:00", "02 15:00", is_aboard),
      ("02 20:00", "02 21:00", is_aboard),
    ] {
      reply = helpers.act(trip.skipper, "withdraw", trip.stoppage(trip.mill, "barge", from, to))
      expect reply.status() == if is_relied_on { 409 } else { 200 }
    }
  })
}

test "when a slip's confirmation and a delay's withdrawal overlap, the price follows the reply" {
  set_time_limit(5m)
  lead = each(-10..=10)
  with_server(() => {
    trip = new_trip(with_nights)
    delay = trip.stoppage(trip.mill, "barge", "02 07:00", "02 16:00")
    slip = trip.slip(trip.wheat, 500_000, "02 06:00", "02 16:00")
    replies = helpers.overlap(lead, i => if i == 0 {
      helpers.act(trip.veghel.client, "confirm", slip)
    } else {
      helpers.act(trip.skipper, "withdraw", delay)
    })

    outcome = (replies[0].status(), replies[1].status(), trip.agreed_cents(0))
    expect outcome == (200, 409, 0) or outcome == (200, 200, 54_000)
    if lead.abs() == 10 { expect (outcome.1 == 409) == (lead > 0) }
  })
}

// ## Other stoppages that a terminal relied on

test "a terminal's stoppage can't be withdrawn onto another receiver that has a confirmed slip" {
  with_server(() => {
    trip = new_trip(pair_with_nights)
    trip.unload_brewery_first()
    slip = trip.unload_mill_last()
    expect helpers.act(trip.skipper, "withdraw", trip.broken_crane()).status() == 200

    crane = trip.broken_crane()
    _ = helpers.act(trip.veghel.client, "confirm", slip)
    refused = helpers.act(trip.skipper, "withdraw", crane)
    expect refused.status() == 409 and refused.text_at("code") == "delay_relied_on"

    _ = helpers.act(trip.lieshout.client, "confirm", crane)
    expect helpers.act(trip.skipper, "withdraw", crane).text_at("code") == "wrong_status"
    expect helpers.act(trip.lieshout.client, "release", crane).status() == 200
    expect helpers.act(trip.skipper, "withdraw", crane).text_at("code") == "delay_relied_on"
    expect trip.agreed_cents(0) == 6_000

    expect trip.close().status() == 200
    expect helpers.act(trip.skipper, "withdraw", crane).text_at("code") == "voyage_closed"
  })
}

test "once a slip is confirmed, rain that frees its time needs that terminal's release" {
  with_server(() => {
    trip = new_trip(with_nights).unloaded()
    rain = trip.stoppage(trip.mill, "rain", "02 08:00", "02 12:00")
    expect helpers.act(trip.skipper, "withdraw", rain).text_at("code") == "delay_relied_on"
    expect trip.agreed_cents(0) == 30_000

    // This frees nothing that the first doesn't, but it's on the clock.
    shower = trip.stoppage(trip.mill, "rain", "02 09:00", "02 10:00")
    expect trip.withdraw(shower) == "delay_relied_on"
    expect trip.withdraw(trip.stoppage(trip.mill, "rain", "02 16:00", "02 17:00")) == "200"

    for entry in [rain, shower] {
      for action in ["confirm", "release"] { _ = helpers.act(trip.veghel.client, action, entry) }
      expect trip.withdraw(entry) == "200"
    }

    expect trip.agreed_cents(0) == 54_000
  })
}

test "rain is relied on for keeping time out of dispute, but not if the contract's rain counts" {
  (rain_counts, is_in_dispute) = (each(true, false), each(true, false))
  with_server(() => {
    trip = new_trip(Contract { ..with_nights, rain_counts }).unloaded()
    if is_in_dispute {
      crane = trip.stoppage(trip.mill, "terminal", "02 08:00", "02 12:00")
      _ = helpers.act(trip.veghel.client, "dispute", crane)
    }

    rain = trip.stoppage(trip.mill, "rain", "02 08:00", "02 12:00")
    expect helpers.act(trip.skipper, "withdraw", rain).status()
      == if rain_counts { 200 } else { 409 }
  })
}

// ## A stoppage whose time is free anyway, or another delivery's

// The mill is 100 kg short, and owes 60 euros. The brewery waited from 06:00 to 14:00, has signed
// for all of its cargo, and owes 600.
fn signed_by_both(rain_counts: Bool = false) -> Trip {
  trip = new_trip(Contract { ..plain_pair, rain_counts })
  _ = trip.slip(trip.wheat, 900, "02 04:00", "02 05:00")
  _ = trip.shortage(trip.wheat, 100)
  _ = trip.notice(trip.brewery, "02 06:00")
  _ = trip.slip(trip.barley, 1_000, "02 14:00", "02 16:00")
  trip.confirm_all()
  trip
}

test "clearing another delivery's shortage doesn't let rain be withdrawn" {
  with_server(() => {
    trip = signed_by_both()
    rain = trip.stoppage(trip.brewery, "rain", "02 06:00", "02 14:00")
    expect trip.shortage(trip.wheat, 0).status() == 200
    expect trip.withdraw(rain) == "delay_relied_on"

    _ = trip.shortage(trip.wheat, 100)
    trip.confirm_all()
    expect trip.close().status() == 200
    expect trip.claims() == [(6_000, 0), (12_000, 0)]
  })
}

test "rain can be withdrawn if its terminal has released it, or if the contract's rain counts" {
  (rain_counts, shortage) = (each(true, false), each(0, 100))
  with_server(() => {
    trip = signed_by_both(rain_counts)
    rain = trip.stoppage(trip.brewery, "rain", "02 06:00", "02 14:00")
    if not rain_counts {
      for action in ["confirm", "release"] { _ = helpers.act(trip.lieshout.client, action, rain) }
    }

    _ = trip.shortage(trip.wheat, shortage)
    expect trip.withdraw(rain) == "200"
    _ = trip.shortage(trip.wheat, 100)
    expect trip.amounts() == [(6_000, 0), (60_000, 0)]
  })
}

test "clearing a shortage doesn't let a terminal's stoppage be withdrawn" {
  has_unanswered_slip = each(false, true)
  with_server(() => {
    trip = signed_by_both()
    crane = trip.stoppage(trip.mill, "terminal", "02 06:00", "02 14:00")
    expect trip.amounts() == [(54_000, 0), (12_000, 0)]
    expect trip.shortage(trip.wheat, 0).status() == 200
    expect trip.withdraw(crane) == "delay_relied_on"
    if has_unanswered_slip {
      slip = trip.slip(trip.wheat, 100, "02 05:00", "02 06:00")
      expect trip.withdraw(crane) == "delay_relied_on"
      expect trip.withdraw(slip) == "200"
    }

    _ = trip.shortage(trip.wheat, 100)
    expect trip.amounts() == [(54_000, 0), (12_000, 0)]
  })
}

test "releasing a barge's delay doesn't release rain for the same hours" {
  with_server(() => {
    trip = new_trip(plain).unloaded()
    delay = trip.stoppage(trip.mill, "barge", "02 08:00", "02 12:00")
    for action in ["confirm", "release"] { _ = helpers.act(trip.veghel.client, action, delay) }
    rain = trip.stoppage(trip.mill, "rain", "02 08:00", "02 12:00")
    for (entry, reply) in [(rain, "delay_relied_on"), (delay, "200"), (rain, "delay_relied_on")] {
      expect trip.withdraw(entry) == reply
      expect trip.amounts() == [(36_000, 0)]
    }
  })
}

test "releasing a barge's delay doesn't release another terminal's stoppage for the same hours" {
  with_server(() => {
    trip = signed_by_both()
    crane = trip.stoppage(trip.mill, "terminal", "02 06:00", "02 14:00")
    delay = trip.stoppage(trip.brewery, "barge", "02 06:00", "02 14:00")
    for action in ["confirm", "release"] { _ = helpers.act(trip.lieshout.client, action, delay) }
    expect trip.withdraw(crane) == "delay_relied_on"
    expect trip.agreed_cents(1) == 12_000
  })
}

test "a terminal's stoppage can be withdrawn if its delivery would have that time anyway" {
  with_server(() => {
    trip = new_trip(plain_pair)
    _ = trip.notice(trip.mill, "02 06:00")
    _ = trip.slip(trip.wheat, 1_000, "02 12:00", "02 14:00")
    _ = trip.notice(trip.brewery, "02 07:00")
    _ = trip.slip(trip.barley, 1_000, "02 14:00", "02 16:00")
    trip.confirm_all()
    crane = trip.stoppage(trip.mill, "terminal", "02 08:00", "02 10:00")
    expect trip.amounts() == [(48_000, 0), (12_000, 0)]
    expect trip.withdraw(crane) == "200"
    expect trip.amounts() == [(48_000, 0), (12_000, 0)]
  })
}

// ## A stoppage on the wrong delivery

// The brewery's broken crane was entered on the mill's delivery, whose terminal has released it.
fn with_misplaced_crane() -> (Trip, Reply) {
  trip = signed_by_both()
  wrong = trip.disputed(trip.stoppage(trip.mill, "terminal", "02 06:00", "02 14:00"))
  expect helpers.reject(wrong).status() == 200
  expect helpers.act(trip.veghel.client, "release", wrong).status() == 200
  expect trip.amounts() == [(6_000, 0), (12_000, 0)]
  (trip, wrong)
}

test "a stoppage on the wrong delivery can be withdrawn once the right one is confirmed" {
  ends: List<Text> = each(["02 14:00"], ["02 09:00", "02 15:00"])
  with_server(() => {
    (trip, wrong) = with_misplaced_crane()
    var from = "02 06:00"
    for to in ends {
      right = trip.stoppage(trip.brewery, "terminal", from, to)
      expect trip.withdraw(wrong) == "delay_relied_on"
      _ = helpers.act(trip.lieshout.client, "confirm", right)
      from = to
    }

    expect trip.withdraw(wrong) == "200"
    expect trip.close().status() == 200
    expect trip.claims() == [(6_000, 0), (60_000, 0)]
  })
}

test "a delivery's own unanswered stoppage lets another's be withdrawn, if its clock started first" {
  with_server(() => {
    trip = new_trip(plain_pair).unloaded("02 06:30", "02 07:00")
    _ = trip.notice(trip.brewery, "02 06:00")
    _ = trip.slip(trip.barley, 1_000, "02 14:00", "02 16:00")
    trip.confirm_all()
    mills = trip.stoppage(trip.mill, "terminal", "02 07:00", "02 14:00")
    expect trip.amounts() == [(45_000, 0), (15_000, 0)]
    expect trip.withdraw(mills) == "delay_relied_on"

    own = trip.stoppage(trip.brewery, "terminal", "02 07:00", "02 14:00")
    expect trip.amounts() == [(3_000, 0), (57_000, 0)]
    expect trip.withdraw(mills) == "200"

    // A dispute keeps that time out of the agreed amount.
    expect helpers.act(trip.lieshout.client, "dispute", own).status() == 200
    expect trip.withdraw(own) == "wrong_status"
    expect trip.amounts() == [(3_000, 0), (15_000, 42_000)]
  })
}

type Flaw = too_short | narrowed | released | disputed | is_rain

test "it stays if the right one doesn't stand, confirmed and unreleased, for all of its time" {
  flaw = each(Flaw.all)
  with_server(() => {
    (trip, wrong) = with_misplaced_crane()
    terminal = trip.lieshout.client
    cause = if flaw == :is_rain { "rain" } else { "terminal" }
    to = if flaw == :too_short { "02 13:00" } else { "02 14:00" }
    right = trip.stoppage(trip.brewery, cause, "02 06:00", to)
    answer = if flaw is :narrowed | :disputed { "dispute" } else { "confirm" }
    expect helpers.act(terminal, answer, right).status() == 200
    if flaw == :released {
      expect helpers.act(terminal, "release", right).status() == 200
    }

    if flaw == :narrowed {
      expect helpers.uphold(right, [trip.time_value("ends_at", "02 13:00")]).status() == 200
    }

    expect trip.withdraw(wrong) == "delay_relied_on"
  })
}
