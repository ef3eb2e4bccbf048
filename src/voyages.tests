import keys
import server/scenarios
import ./contracts { Contract, plain, with_all_terms }
import ./helpers { association, new_parties, new_trip, with_server }

with scenarios
with Keys, keys.KeyChecks = helpers.server_keys()

test "a contract's hours are shared by weight" {
  with_server(() => {
    trip = new_trip()
    shown = trip.skipper.get("/voyages/{trip.id}")
    expect shown.int_at("deliveries.0.allowed_minutes") == 360
    expect shown.int_at("deliveries.1.allowed_minutes") == 240
    expect shown.text_at("voyage.terms.holidays.0") == "2027-02-23"
    expect shown.text_at("lines.2.goods") == "barley"
    expect trip.skipper.get("/terminals").int_at("items.size") == 2
  })
}

test "a skipper sees their own voyages, a terminal its own cargo, and the association everything" {
  with_server(() => {
    (trip, other) = (new_trip(), new_trip(skipper: "bo"))
    for stranger in [other.skipper, other.veghel.client] {
      expect stranger.get("/voyages/{trip.id}").status() == 404
      expect stranger.get("/voyages").int_at("items.size") == 1
    }

    shown = trip.lieshout.client.get("/voyages/{trip.id}")
    expect shown.contains("brewery") and shown.contains("barley")
    expect not shown.contains("mill") and not shown.contains("wheat")
    expect association().get("/voyages").int_at("items.size") == 2
    expect association().get("/voyages/{trip.id}").int_at("lines.size") == 3
  })
}

test "a contract that can't be right is refused" {
  with_server(() => {
    parties = new_parties()
    good = with_all_terms("new").body(parties.veghel.id, parties.lieshout.id)
    for (right, wrong) in [
      ("500000", "0"),
      ("6000", "-1"),
      ("18:00", "06:00"),
      ("18:00", "18:00:30"),
      ("08:00:00Z", "08:00:01Z"),
      ("2027-02-15", "2027-03-02"),
      ("2027-02-15", "1927-02-15"),
      ("new mill", " "),
      (`"rain_counts":false,`, ""),
    ] {
      expect parties.skipper.post("/voyages", good.replace(right, wrong)).status() == 400
    }

    to_association =
      parties.skipper.post("/voyages", with_all_terms("new").body(parties.veghel.id, 1))
    expect to_association.text_at("code") == "unknown_terminal"
    expect parties.veghel.client.post("/voyages", good).status() == 403
    expect association().post("/voyages", good).status() == 403
    expect parties.skipper.post("/voyages", good).status() == 201
    expect parties.skipper.post("/voyages", good).text_at("code") == "duplicate"
  })
}

fn of_size(deliveries: Size, lines: Size) -> Contract {
  mill = plain.deliveries[0]
  delivery = contracts.Delivery { ..mill, lines: List.filled(lines, mill.lines[0]) }
  Contract { ..plain, deliveries: List.filled(deliveries, delivery) }
}

test "a contract has from 1 to 50 deliveries, of 1 to 20 lines each" {
  with_server(() => {
    parties = new_parties()
    for (deliveries, lines) in [(0, 1), (51, 1), (1, 0), (1, 21)] {
      expect parties.send(of_size(deliveries, lines)).status() == 400
    }

    expect parties.skipper.get("/voyages").int_at("items.size") == 0
    largest = parties.send(of_size(50, 20))
    expect largest.status() == 201 and largest.int_at("lines.size") == 1_000
  })
}
