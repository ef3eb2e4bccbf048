import keys
import server/scenarios { Reply, move_clock }
import ./contracts { pair_with_nights, plain, with_nights }
import ./helpers {
  Trip, act, association, closed_with_broken_crane, new_trip, reject, summary, uphold, with_server,
}

with scenarios
with Keys, keys.KeyChecks = helpers.server_keys()

test "a week after a slip went unanswered, the association can uphold it, and the voyage closes" {
  with_server(() => {
    trip = new_trip(pair_with_nights).unloaded()
    slip = trip.slip(trip.barley, 500_000, "03 06:00", "03 12:00")
    move_clock(168h - 1m)
    expect summary(uphold(slip)) == "too_early"

    move_clock(1m)
    for party in [trip.skipper, trip.lieshout.client] {
      expect helpers.rule(party, "upheld", slip).status() == 403
    }

    expect uphold(slip).text_at("status") == "confirmed"
    expect trip.close().status() == 200
    expect trip.claims() == [(36_000, 0), (12_000, 0)]
    expect trip.lieshout.client.get("/entries").text_at("items.0.ruling.outcome") == "upheld"
    expect not trip.veghel.client.get("/entries").contains("ruling")
  })
}

test "a ruling needs a reason, and shows who made it and when, beside the reason for the dispute" {
  with_server(() => {
    trip = new_trip(with_nights)
    clerk = helpers.add_account("clerk", "association")
    path = "/entries/{trip.disputed(trip.notice(trip.mill, "02 06:00")).int_at("id")}/ruling"
    for (outcome, reason, status) in [
      ("upheld", " \t", 400),
      ("upheld", "é".repeat(501), 400),
      ("split", "Why not?", 400),
      ("upheld", "é".repeat(500), 200),
    ] {
      body = json.object().text("outcome", outcome).text("reason", reason).finish()
      expect clerk.client.post(path, body).status() == status
    }

    shown = trip.skipper.get("/entries")
    expect shown.text_at("items.0.dispute_reason") == "Our log says otherwise."
    expect shown.text_at("items.0.ruling.reason") == "é".repeat(500)
    expect shown.int_at("items.0.ruling.ruled_by") == clerk.id
    expect shown.text_at("items.0.ruling.ruled_at").starts_with("2027-03-01T09:0")
  })
}

fn with_disputed_notice() -> (Trip, Reply) {
  trip = new_trip(with_nights)
  _ = trip.slip(trip.wheat, 500_000, "04 08:00", "04 12:00")
  trip.confirm_all()
  (trip, trip.disputed(trip.notice(trip.mill, "02 06:00")))
}

test "an upheld notice starts the clock" {
  with_server(() => {
    (trip, notice) = with_disputed_notice()
    expect uphold(notice).status() == 200
    expect trip.agreed_cents(0) == 174_000
  })
}

test "a rejected notice frees its place" {
  with_server(() => {
    (trip, notice) = with_disputed_notice()
    expect reject(notice).text_at("status") == "withdrawn"
    expect trip.agreed_cents(0) == 18_000
    expect summary(uphold(notice)) == "wrong_status"
    expect trip.notice(trip.mill, "03 06:00").status() == 201
  })
}

fn with_disputed_slip() -> (Trip, Reply) {
  trip = new_trip(with_nights)
  (trip, trip.disputed(trip.slip(trip.wheat, 500_000, "02 06:00", "02 16:00")))
}

test "a rejected slip frees its number and its kilograms" {
  with_server(() => {
    (trip, slip) = with_disputed_slip()
    expect reject(slip).text_at("status") == "withdrawn"
    expect trip.statement().int_at("deliveries.0.cargo.0.aboard_kg") == 500_000
    expect trip.slip(trip.wheat, 500_000, "02 06:00", "02 16:00").status() == 201
  })
}

test "a ruling ends a release, and takes both sides to undo" {
  with_server(() => {
    (trip, slip) = with_disputed_slip()
    terminal = trip.veghel.client
    expect act(terminal, "release", slip).status() == 200
    ruled = uphold(slip)
    for refused in [
      act(trip.skipper, "withdraw", slip),
      act(terminal, "dispute", slip),
      reject(slip),
    ] {
      expect summary(refused) == "wrong_status"
    }

    expect act(terminal, "release", slip).status() == 200
    withdrawn = act(trip.skipper, "withdraw", slip)
    expect withdrawn.text_at("status") == "withdrawn"
    expect withdrawn.json_at("ruling") == ruled.json_at("ruling")
  })
}

test "an upheld slip relies on a stoppage, as one that its terminal confirmed does" {
  with_server(() => {
    (trip, slip) = with_disputed_slip()
    stoppage = trip.stoppage(trip.mill, each("barge", "rain"), "02 07:00", "02 08:00")
    expect uphold(slip).status() == 200
    expect summary(act(trip.skipper, "withdraw", stoppage)) == "delay_relied_on"
  })
}

test "a ruling after closing settles the disputed amount, and moves no other terminal's" {
  (outcome, status, cents) = each(("upheld", "confirmed", 72_000), ("rejected", "conceded", 0))
  with_server(() => {
    (trip, crane) = closed_with_broken_crane("dispute")
    expect helpers.rule(association(), outcome, crane).text_at("status") == status
    expect trip.claims() == [(6_000, 0), (cents, 0)]
    expect summary(uphold(crane)) == "voyage_closed"
  })
}

test "what the two sides have settled gets no ruling, however old it is" {
  with_server(() => {
    trip = new_trip(with_nights)
    slip =
      act(trip.veghel.client, "confirm", trip.slip(trip.wheat, 500_000, "02 06:00", "02 16:00"))
    crane = trip.disputed(trip.stoppage(trip.mill, "terminal", "02 08:00", "02 12:00"))
    _ = act(trip.skipper, "concede", crane)
    move_clock(168h)
    for refused in [reject(slip), uphold(slip, [`"kg":1`]), uphold(crane)] {
      expect summary(refused) == "wrong_status"
    }
  })
}

// ## Narrowing

fn is_bad_ruling(reply: Reply) -> Bool {
  reply.status() == 400 and reply.text_at("code") == "bad_ruling"
}

test "a notice that's upheld with a later time starts the clock then, and shows both" {
  with_server(() => {
    (trip, notice) = with_disputed_notice()
    ruled = uphold(notice, [trip.time_value("at", "03 12:00")])
    expect trip.agreed_cents(0) == 66_000
    expect ruled.text_at("starts_at") == "2026-11-02T05:00:00.000Z"
    expect ruled.text_at("ruling.at") == "2026-11-03T11:00:00.000Z"
  })
}

test "a notice can only be narrowed to a whole minute from its own time to now" {
  with_server(() => {
    (trip, notice) = with_disputed_notice()
    for value in [
      trip.time_value("at", "02 05:59"),
      `"at":"2027-03-01T09:01:00Z"`,
      `"at":"9999-01-01T00:00:00Z"`,
      `"at":"2026-11-03T09:00:30Z"`,
      `"kg":1`,
      trip.time_value("starts_at", "02 06:00"),
      trip.time_value("ends_at", "02 06:00"),
    ] {
      expect uphold(notice, [value]).status() == 400
    }

    own = trip.time_value("at", "02 06:00")
    expect helpers.rule(association(), "rejected", notice, [own]).status() == 400
    expect trip.skipper.get("/entries?status=disputed").json_at("items.0") == notice.body
    expect uphold(notice, [each(own, `"at":"2027-03-01T09:00:00Z"`)]).status() == 200
  })
}

test "the kilograms that a ruling takes off a slip are aboard again" {
  is_short = each(true, false)
  with_server(() => {
    (trip, slip) = with_disputed_slip()
    ruled = uphold(slip, [`"kg":498000`, trip.time_value("ends_at", "02 14:00")])
    expect ruled.int_at("kg") == 500_000 and ruled.int_at("ruling.kg") == 498_000
    for report in ["terminals", "undelivered"] {
      expect association().get("/reports/{report}").int_at("items.0.undelivered_kg") == 2_000
    }

    expect summary(trip.close()) == "cargo_unaccounted"
    expect trip.shortage(trip.wheat, 2_001).status() == 409
    if is_short {
      expect trip.shortage(trip.wheat, 2_000).status() == 200
    } else {
      expect trip.slip(trip.wheat, 2_000, "02 13:00", "02 14:00").status() == 201
      trip.confirm_all()
    }

    expect trip.close().status() == 200
    expect trip.claims() == [(42_000, 0)]
  })
}

test "a slip can only be narrowed within its own weight and time" {
  with_server(() => {
    (trip, slip) = with_disputed_slip()
    for value in [
      trip.time_value("at", "02 07:00"),
      trip.time_value("starts_at", "02 05:59"),
      trip.time_value("starts_at", "02 16:00"),
      trip.time_value("ends_at", "02 06:00"),
      trip.time_value("ends_at", "02 16:01"),
      `"kg":0`,
      `"kg":500001`,
    ] {
      expect uphold(slip, [value]).status() == 400
    }

    crossed = [trip.time_value("starts_at", "02 12:00"), trip.time_value("ends_at", "02 11:00")]
    expect is_bad_ruling(uphold(slip, crossed))

    own = [
      trip.time_value("starts_at", "02 06:00"),
      trip.time_value("ends_at", "02 16:00"),
      `"kg":500000`,
    ]
    for value in own {
      expect helpers.rule(association(), "rejected", slip, [value]).status() == 400
    }

    expect uphold(slip, own).status() == 200
    expect trip.agreed_cents(0) == 54_000
  })
}

test "a ruling's values are only compared with an entry that's open to one" {
  with_server(() => {
    trip = new_trip(plain)
    slip = trip.slip(trip.wheat, 1_000, "02 06:00", "02 16:00")
    too_heavy: List<Text> = [`"kg":1001`]
    expect summary(uphold(slip, too_heavy)) == "too_early"
    expect is_bad_ruling(uphold(trip.disputed(slip), too_heavy))
    expect act(trip.veghel.client, "confirm", slip).status() == 200
    expect summary(uphold(slip, too_heavy)) == "wrong_status"
    expect trip.close().status() == 200
    expect summary(uphold(slip, too_heavy)) == "voyage_closed"
    expect trip.claims() == [(60_000, 0)]
  })
}

test "the rest of a narrowed stoppage is conceded, and stays with its own delivery" {
  with_server(() => {
    (trip, crane) = closed_with_broken_crane("dispute")
    for value in [
      trip.time_value("at", "02 10:00"),
      trip.time_value("ends_at", "03 09:01"),
      `"kg":1`,
    ] {
      expect is_bad_ruling(uphold(crane, [value]))
    }

    expect uphold(crane, [trip.time_value("ends_at", "02 14:00")]).status() == 200
    expect trip.claims() == [(6_000, 0), (30_000, 0)]
    shown = trip.statement()
    expect ["counted", "conceded"].map(it => shown.int_at("deliveries.1.minutes.{it}"))
      == [540, 420]
    expect summary(uphold(crane)) == "voyage_closed"
  })
}

test "narrowed rain is rain for the part that's upheld, and conceded on both sides of it" {
  with_server(() => {
    trip = new_trip(with_nights).unloaded()
    rain = trip.stoppage(trip.mill, "rain", "02 08:00", "02 12:00")
    move_clock(168h)
    _ = uphold(rain, [
      trip.time_value("starts_at", "02 09:00"),
      trip.time_value("ends_at", "02 10:00"),
    ])
    shown = trip.statement()
    expect ["counted", "conceded", "rain"].map(it => shown.int_at("deliveries.0.minutes.{it}"))
      == [360, 180, 60]
  })
}

test "a barge's delay stays free for all of its time, whatever the ruling" {
  with_server(() => {
    trip = new_trip(with_nights).unloaded()
    delay = trip.disputed(trip.stoppage(trip.mill, "barge", "02 07:00", "02 12:00"))
    ruled = match each("upheld", "narrowed", "rejected") {
      "upheld" => uphold(delay)
      "narrowed" => uphold(delay, [trip.time_value("ends_at", "02 08:00")])
      else => reject(delay)
    }

    expect ruled.status() == 200
    expect trip.statement().int_at("deliveries.0.minutes.barge") == 300
    expect trip.agreed_cents(0) == 24_000
  })
}

// ## Races

test "of a ruling and an answer after closing just one is taken, and the claim follows it" {
  set_time_limit(5m)
  lead = each(-10..=10)
  with_server(() => {
    (trip, crane) = closed_with_broken_crane("dispute")
    replies = helpers.overlap(lead, i => if i == 0 {
      reject(crane)
    } else {
      act(trip.lieshout.client, "confirm", crane)
    })

    is_ruled = trip.skipper.get("/entries").contains("ruling")
    (first, second) = if is_ruled { (0, 1) } else { (1, 0) }
    expect replies[first].status() == 200 and summary(replies[second]) == "voyage_closed"
    expect trip.claims() == [(6_000, 0), (if is_ruled { 0 } else { 72_000 }, 0)]
    if lead.abs() == 10 { expect is_ruled == (lead > 0) }
  })
}

test "of a ruling and a withdrawal, or of two rulings, just one is taken" {
  set_time_limit(5m)
  (lead, is_skipper) = (each(-8..=8), each(true, false))
  with_server(() => {
    (trip, slip) = with_disputed_slip()
    replies = helpers.overlap(lead, i => {
      if i == 0 { return uphold(slip) }
      if is_skipper { act(trip.skipper, "withdraw", slip) } else { reject(slip) }
    })

    (first, second) = if replies[0].status() == 200 { (0, 1) } else { (1, 0) }
    expect trip.skipper.get("/entries").json_at("items.0") == replies[first].body
    expect summary(replies[second]) == "wrong_status"
    if lead.abs() == 8 { expect (first == 0) == (lead > 0) }
  })
}
