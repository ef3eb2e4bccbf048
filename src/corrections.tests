import json
import keys
import server/scenarios { Reply, anonymous }
import ./helpers { Trip, association, new_trip, with_server }

with scenarios
with Keys, keys.KeyChecks = helpers.server_keys()

fn refusal(reply: Reply) -> (Int, Text) { (reply.status(), reply.text_at("code")) }

// The reference and the barge in a reply, under a prefix such as "items.0.".
fn names_in(reply: Reply, prefix: Str = "") -> (Text, Text) {
  expect reply.status() == 200
  (reply.text_at("{prefix}reference"), reply.text_at("{prefix}barge"))
}

fn contract_of(trip: Trip) -> Reply { trip.skipper.get("/voyages/{trip.id}") }
fn names_of(trip: Trip) -> (Text, Text) { names_in(contract_of(trip), "voyage.") }

test "an open voyage's new name shows to its terminal and to the association" {
  with_server(() => {
    parties = new_trip()
    _ = parties.skipper.delete("/voyages/{parties.id}")  // so that each list has one item
    trip = parties.mistyped()
    notice = trip.disputed(trip.notice(trip.mill, "02 06:00"))
    expect names_in(trip.correct(`{"barge": "Vertrouwen"}`)) == ("27-10", "Vertrouwen")
    for listed in [
      trip.veghel.client.get("/voyages"),
      association().get("/reports/undelivered"),
      association().get("/reports/disputes"),
    ] {
      expect names_in(listed, "items.0.") == ("27-10", "Vertrouwen")
    }

    expect notice.text_at("status") == "disputed"
    expect trip.skipper.get("/entries").json_at("items.0") == notice.body
  })
}

test "a reference can't be another of the skipper's, and the old one is free at once" {
  with_server(() => {
    trip = new_trip().mistyped()
    _ = trip.mistyped("27-11")
    _ = new_trip("bo").mistyped("27-12")
    taken = trip.correct(`{"reference": "27-11", "barge": "Vertrouwen"}`)
    expect refusal(taken) == (409, "duplicate")
    expect taken.text_at("error") == "You have a voyage with that reference."
    expect names_of(trip) == ("27-10", "Vertrouwn")

    expect names_in(trip.correct(`{"reference": "27-10"}`)) == ("27-10", "Vertrouwn")
    expect names_in(trip.correct(`{"reference": "27-12"}`)) == ("27-12", "Vertrouwn")
    expect enter_as(trip, "27-10").status() == 201
    expect refusal(enter_as(trip, "27-12")) == (409, "duplicate")
  })
}

fn enter_as(parties: Trip, reference: Str) -> Reply {
  contract = helpers.contract(parties.veghel.id, parties.lieshout.id)
  parties.skipper.post("/voyages", contract.replace("ann 27-01", reference))
}

test "a correction has a valid reference, a valid barge or both, and nothing else" {
  with_server(() => {
    trip = new_trip().mistyped()
    entered = contract_of(trip).body
    for body in [
      json.object().text("reference", "é".repeat(101)).finish(),
      json.object().text("barge", "é".repeat(101)).finish(),
      `{}`,
      `{"barge": " "}`,
      `{"reference": "", "barge": "Vertrouwen"}`,
      `{"reference": "27-01", "barge": null}`,
      `{"reference": "27-01", "barge": "a\u0000"}`,
      `{"barge": "Vertrouwen", "loaded_at": "2026-11-01T09:00:00Z"}`,
    ] {
      expect trip.correct(body).status() == 400
      expect contract_of(trip).body == entered
    }

    longest = json.object().text("reference", "é".repeat(100)).text("barge", " as Typed ")
    expect trip.correct(longest.finish()).status() == 200
    expect names_of(trip) == ("é".repeat(100), " as Typed ")
  })
}

test "only its own skipper can correct a voyage" {
  with_server(() => {
    trip = new_trip().mistyped()
    for (client, status) in [
      (trip.veghel.client, 403),
      (association(), 403),
      (new_trip("bo").skipper, 404),
      (anonymous(), 401),
    ] {
      expect client.patch("/voyages/{trip.id}", `{"barge": "Vertrouwen"}`).status() == status
    }

    expect names_of(trip) == ("27-10", "Vertrouwn")
  })
}
