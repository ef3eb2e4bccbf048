import json
import keys
import server/scenarios { Reply, anonymous, move_clock }
import ./contracts { Contract, plain, with_nights }
import ./helpers { Trip, act, association, new_trip, summary, with_server }

with scenarios
with Keys, keys.KeyChecks = helpers.server_keys()

const mistyped = Contract {
  ..with_nights,
  reference: "27-10",
  barge: "Vertrouwn",
  has_nights: false,
}

// The reference and the barge in a reply, under a prefix such as "items.0.".
fn names_in(reply: Reply, prefix: Str = "") -> (Text, Text) {
  expect reply.status() == 200
  (reply.text_at("{prefix}reference"), reply.text_at("{prefix}barge"))
}

fn contract_of(trip: Trip) -> Reply { trip.skipper.get("/voyages/{trip.id}") }
fn names_of(trip: Trip) -> (Text, Text) { names_in(contract_of(trip), "voyage.") }

test "an open voyage's new name shows to its terminal and to the association" {
  with_server(() => {
    trip = new_trip(mistyped)
    notice = trip.disputed(trip.notice(trip.mill, "02 06:00"))
    expect names_in(trip.correct(`{"barge": "Vertrouwen"}`)) == ("27-10", "Vertrouwen")
    for listed in [
      trip.veghel.client.get("/voyages"),
      association().get("/reports/undelivered"),
      association().get("/reports/disputes"),
    ] {
      expect names_in(listed, "items.0.") == ("27-10", "Vertrouwen")
    }

    expect notice.text_at("status") == "disputed"
    expect trip.skipper.get("/entries").json_at("items.0") == notice.body
  })
}

test "a reference can't be another of the skipper's, and the old one is free at once" {
  with_server(() => {
    trip = new_trip(mistyped)
    _ = trip.again(Contract { ..mistyped, reference: "27-11" })
    _ = new_trip(Contract { ..mistyped, reference: "27-12" }, "bo")
    taken = trip.correct(`{"reference": "27-11", "barge": "Vertrouwen"}`)
    expect summary(taken) == "duplicate"
    expect taken.text_at("error") == "You have a voyage with that reference."
    expect names_of(trip) == ("27-10", "Vertrouwn")

    expect names_in(trip.correct(`{"reference": "27-10"}`)) == ("27-10", "Vertrouwn")
    expect names_in(trip.correct(`{"reference": "27-12"}`)) == ("27-12", "Vertrouwn")
    expect enter_as(trip, "27-10").status() == 201
    expect summary(enter_as(trip, "27-12")) == "duplicate"
  })
}

fn enter_as(trip: Trip, reference: Str) -> Reply { trip.parties().send(plain.named(reference)) }

test "a correction has a valid reference, a valid barge or both, and nothing else" {
  with_server(() => {
    trip = new_trip(mistyped)
    entered = contract_of(trip).body
    for body in [
      json.object().text("reference", "é".repeat(101)).finish(),
      json.object().text("barge", "é".repeat(101)).finish(),
      `{}`,
      `{"barge": " "}`,
      `{"reference": "", "barge": "Vertrouwen"}`,
      `{"reference": "27-01", "barge": null}`,
      `{"reference": "27-01", "barge": "a\u0000"}`,
      `{"barge": "Vertrouwen", "loaded_at": "2026-11-01T09:00:00Z"}`,
    ] {
      expect trip.correct(body).status() == 400
      expect contract_of(trip).body == entered
    }

    longest = json.object().text("reference", "é".repeat(100)).text("barge", " as Typed ")
    expect trip.correct(longest.finish()).status() == 200
    expect names_of(trip) == ("é".repeat(100), " as Typed ")
  })
}

test "only its own skipper can correct a voyage" {
  with_server(() => {
    trip = new_trip(mistyped)
    for (client, status) in [
      (trip.veghel.client, 403),
      (association(), 403),
      (new_trip(skipper: "bo").skipper, 404),
      (anonymous(), 401),
    ] {
      expect client.patch("/voyages/{trip.id}", `{"barge": "Vertrouwen"}`).status() == status
    }

    expect names_of(trip) == ("27-10", "Vertrouwn")
  })
}

test "a contract that's sent again under its key gets its first reply, and undoes no correction" {
  with_server(() => {
    parties = helpers.new_parties()
    keyed = helpers.Parties {
      ..parties,
      skipper: parties.skipper.with_header("idempotency-key", "k"),
    }

    first = keyed.send(plain.named("26-10"))
    path = "/voyages/{first.int_at("voyage.id")}"
    expect parties.skipper.patch(path, `{"reference": "26-11"}`).status() == 200

    repeated = keyed.send(plain.named("26-10"))
    expect repeated.status() == 201 and repeated.body == first.body
    expect repeated.text_at("voyage.reference") == "26-10"
    expect parties.skipper.get("/voyages").int_at("items.size") == 1
    expect parties.skipper.get(path).text_at("voyage.reference") == "26-11"
  })
}

// ## Closed voyages

// All that shows neither the reference nor the barge.
fn records_of(trip: Trip) -> List<Text> {
  [
    "/voyages/{trip.id}/statement",
    "/entries?voyage_id={trip.id}",
    "/claims/{trip.mill}/payments",
  ].map(path => trip.skipper.get(path).body)
}

test "a closed voyage's claim gets the new names, and nothing else changes" {
  with_server(() => {
    trip = new_trip(mistyped).unloaded()
    crane = trip.disputed(trip.stoppage(trip.mill, "terminal", "02 08:00", "02 12:00"))
    closing = trip.close()
    expect trip.claims() == [(30_000, 24_000)]
    expect trip.pay(trip.mill, 10_000, "first part").status() == 201
    records = records_of(trip)

    move_clock(1h)
    corrected = trip.correct(`{"reference": "27-01", "barge": "Vertrouwen"}`)
    expect corrected.status() == 200
    expect corrected.body
      == closing.body.replace("27-10", "27-01").replace("Vertrouwn", "Vertrouwen")
    for party in [trip.skipper, trip.veghel.client, association()] {
      listed = party.get("/claims")
      expect names_in(listed, "items.0.") == ("27-01", "Vertrouwen")
      expect listed.int_at("items.0.id") == trip.mill
      expect listed.int_at("items.0.unpaid_cents") == 20_000
    }

    expect trip.claims() == [(30_000, 24_000)]
    expect records_of(trip) == records
    expect summary(trip.stoppage(trip.mill, "rain", "02 13:00", "02 14:00")) == "voyage_closed"

    expect helpers.uphold(crane).status() == 200
    expect trip.claims() == [(54_000, 0)]
    expect trip.skipper.get("/claims").int_at("items.0.unpaid_cents") == 44_000
  })
}

test "a closed voyage can't take the name of a barge that has priced some of its time" {
  barge = each("Vertrouwen", " VERTROUWEN")
  with_server(() => {
    first = new_trip(with_nights).unloaded().closed()
    body = json.object().text("reference", "27-01").text("barge", barge).finish()
    early = first.again(mistyped).unloaded("02 15:59", "02 18:00").closed()
    refused = early.correct(body)
    expect summary(refused) == "overlapping_voyage"
    expect refused.text_at("error").starts_with("Voyage 26-01 ")
    expect names_of(early) == ("27-10", "Vertrouwn")
    expect summary(first.correct(`{"barge": "Vertrouwn"}`)) == "overlapping_voyage"

    expect early.correct(`{"barge": "Hoop"}`).status() == 200
    next = first.again(Contract { ..mistyped, reference: "27-11" })
      .unloaded("02 16:00", "02 18:00")
      .closed()
    expect next.correct(body).status() == 200
  })
}

test "a taken reference is refused before an overlap, and another skipper's barge isn't compared" {
  with_server(() => {
    first = new_trip(with_nights).unloaded().closed()
    body = `{"reference": "26-01", "barge": "Vertrouwen"}`
    expect summary(first.again(mistyped).unloaded().closed().correct(body)) == "duplicate"
    expect new_trip(mistyped, "bo").unloaded().closed().correct(body).status() == 200
  })
}

test "shared time that's in dispute stands in a correction's way until it's conceded" {
  with_server(() => {
    first = new_trip(with_nights).unloaded().closed()
    second = first.again(mistyped).unloaded("02 15:00", "02 18:00")
    crane = second.disputed(second.stoppage(second.mill, "terminal", "02 15:00", "02 16:00"))
    expect summary(second.closed().correct(`{"barge": "Vertrouwen"}`)) == "overlapping_voyage"
    _ = act(second.skipper, "concede", crane)
    expect second.correct(`{"barge": "Vertrouwen"}`).status() == 200
  })
}

test "an open voyage can take any barge's name, and closing goes by the names as they are then" {
  with_server(() => {
    first = new_trip(mistyped).unloaded().closed()
    second = first.again(with_nights.named("26-01", "Hoop")).unloaded()
    expect first.correct(`{"reference": "27-01", "barge": "Vertrouwen"}`).status() == 200
    expect second.correct(`{"barge": "Vertrouwen"}`).status() == 200
    expect second.close().text_at("error").starts_with("Voyage 27-01 ")

    expect first.correct(`{"barge": "Hoop"}`).status() == 200
    expect second.close().status() == 200
    expect summary(first.correct(`{"barge": "Vertrouwen"}`)) == "overlapping_voyage"
  })
}

// ## Races

// What can take the reference "27-01", or Monday on the Vertrouwen, while a correction does.
type Rival = enter_reference | correct_reference | close_barge | correct_barge

fn Rival.send(self, other: Trip) -> Reply {
  match self {
    :enter_reference => enter_as(other, "27-01")
    :correct_reference => other.correct(`{"reference": "27-01"}`)
    :close_barge => other.close()
    :correct_barge => other.correct(`{"barge": "Vertrouwen"}`)
  }
}

test "just one voyage gets a reference or a barge's time, however the requests overlap" {
  set_time_limit(5m)
  (rival, lead) = (each(Rival.all), each(-12..=12))
  with_server(() => {
    trip = new_trip(mistyped).unloaded().closed()
    other = if rival == :correct_barge {
      trip.again(with_nights.named("26-01", "Hoop")).unloaded().closed()
    } else {
      trip.again(with_nights).unloaded()
    }

    body = `{"reference": "27-01", "barge": "Vertrouwen"}`
    replies =
      helpers.overlap(lead, i => if i == 0 { trip.correct(body) } else { rival.send(other) })
    refusal = if rival is :close_barge | :correct_barge {
      "overlapping_voyage"
    } else {
      "duplicate"
    }

    if replies[0].status() == 200 {
      expect summary(replies[1]) == refusal
      expect names_of(trip) == ("27-01", "Vertrouwen")
      expect lead != -12
    } else {
      expect summary(replies[0]) == refusal
      expect replies[1].status() == if rival == :enter_reference { 201 } else { 200 }
      expect names_of(trip) == ("27-10", "Vertrouwn")
      expect lead != 12
    }
  })
}

test "a voyage doesn't both close and join a barge that shares its time, however those overlap" {
  set_time_limit(5m)
  lead = each(-12..=12)
  with_server(() => {
    trip = new_trip(with_nights).unloaded().closed().again(mistyped).unloaded()
    body = `{"barge": "Vertrouwen"}`
    replies = helpers.overlap(lead, i => if i == 0 { trip.correct(body) } else { trip.close() })
    expect replies.map(summary).sorted() == ["200", "overlapping_voyage"]
  })
}

test "corrections of a voyage's two fields are both kept, however they overlap" {
  set_time_limit(5m)
  lead = each(-12..=12)
  with_server(() => {
    trip = new_trip(mistyped).unloaded().closed()
    bodies = [`{"reference": "27-01"}`, `{"barge": "Vertrouwen"}`]
    expect helpers.overlap(lead, i => trip.correct(bodies[i])).map(summary) == ["200", "200"]
    expect names_of(trip) == ("27-01", "Vertrouwen")
  })
}
