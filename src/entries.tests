import keys
import tasks
import server/scenarios { Reply, TestClient }
import ./contracts { plain, plain_pair, with_all_terms }
import ./helpers { Trip, act, new_trip, summary, with_server }

with scenarios
with Keys, keys.KeyChecks = helpers.server_keys()

test "an entry waits for the terminal that it's addressed to" {
  with_server(() => {
    trip = new_trip()
    expect trip.notice(trip.mill, "22 07:00").text_at("status") == "pending"
    expect trip.stoppage(trip.brewery, "rain", "24 09:00", "24 10:00").status() == 201

    waiting = trip.lieshout.client.get("/entries?status=pending")
    expect waiting.int_at("items.size") == 1 and waiting.text_at("items.0.cause") == "rain"
    expect trip.skipper.get("/entries?voyage_id={trip.id}").int_at("items.size") == 2
    expect trip.skipper.get("/entries?voyage_id={trip.id + 1}").int_at("items.size") == 0
    expect trip.skipper.get("/entries?status=disputed").int_at("items.size") == 0
  })
}

test "only the voyage's skipper makes entries, and gives each delivery one notice" {
  with_server(() => {
    (trip, other) = (new_trip(), new_trip(skipper: "bo"))
    expect other.notice(trip.mill, "22 07:00").status() == 404
    body = `{"at":"2027-02-22T07:00:00Z"}`
    expect trip.veghel.client.post("/deliveries/{trip.mill}/notices", body).status() == 403
    expect trip.notice(trip.mill, "22 07:00").status() == 201
    expect trip.notice(trip.mill, "22 06:00").text_at("code") == "duplicate"
  })
}

test "an entry's times are whole minutes between the loading and now" {
  with_server(() => {
    trip = new_trip()
    expect trip.stoppage(trip.mill, "rain", "22 09:00", "22 09:00").text_at("code") == "bad_time"
    expect trip.stoppage(trip.mill, "rain", "15 08:59", "22 09:00").text_at("code") == "bad_time"
    for at in ["2027-03-01T09:30:00Z", "9999-01-01T00:00:00Z", "2027-02-22T07:00:30Z"] {
      body = json.object().text("at", at).finish()
      expect trip.skipper.post("/deliveries/{trip.mill}/notices", body).status() == 400
    }

    expect trip.notice(trip.mill, "15 09:00").status() == 201
  })
}

test "slips and a shortage never come to more than was loaded" {
  with_server(() => {
    trip = new_trip()
    expect trip.slip(trip.rye, 100_001, "22 08:00", "22 09:00").status() == 409
    expect trip.slip(trip.rye, 30_000, "22 08:00", "22 09:00").status() == 201
    expect trip.slip(trip.rye, 30_000, "22 08:00", "22 09:00").text_at("code") == "duplicate"

    expect trip.shortage(trip.rye, 70_001).status() == 409
    expect trip.shortage(trip.rye, 70_000).int_at("shortage_kg") == 70_000
    refused = trip.slip(trip.rye, 1, "22 09:00", "22 10:00")
    expect refused.status() == 409 and refused.contains("more than was loaded")

    expect trip.shortage(trip.rye, 0).status() == 200
    expect trip.slip(trip.rye, 70_000, "22 09:00", "22 10:00").status() == 201
    expect new_trip(skipper: "bo").shortage(trip.wheat, 1).status() == 404
  })
}

test "when two slips and a shortage race for the same kilograms, one gets them" {
  with_server(() => {
    trip = new_trip()
    statuses = tasks.map_index(3, i => {
      if i == 0 { return trip.shortage(trip.rye, 60_000).status() }
      trip.slip(trip.rye, 60_000, "22 0{i}:00", "22 09:00").status()
    })

    expect statuses.count(status => status == 409) == 2
    expect statuses.count(status => status is 200 | 201) == 1
  })
}

test "a slip that's sent again after a lost reply is entered once" {
  with_server(() => {
    first = new_trip()
    trip = Trip { ..first, skipper: first.skipper.with_header("idempotency-key", "k") }
    _ = simulate(only: [:lost_reply], () => trip.slip(trip.rye, 1_000, "22 08:00", "22 09:00"))
    expect trip.slip(trip.rye, 1_000, "22 08:00", "22 09:00").status() == 201
    expect trip.skipper.get("/entries").int_at("items.size") == 1
  })
}

// ## A terminal's stoppage that's entered twice

test "a terminal's stoppage can begin as another ends, but can't share a minute with it" {
  with_server(() => {
    trip = new_trip(plain).unloaded()
    _ = trip.stoppage(trip.mill, "terminal", "02 08:00", "02 12:00")
    trip.confirm_all()
    for (from, to, reply) in [
      ("02 08:00", "02 12:00", "duplicate"),
      ("02 11:59", "02 14:00", "duplicate"),
      ("02 06:00", "02 08:01", "duplicate"),
      ("01 08:00", "02 12:00", "400"),  // It starts before the loading.
      ("02 12:00", "02 14:00", "201"),
    ] {
      expect summary(trip.stoppage(trip.mill, "terminal", from, to)) == reply
    }

    trip.confirm_all()
    expect trip.close().status() == 200
    expect trip.claims() == [(60_000, 0)]
    expect summary(trip.stoppage(trip.mill, "terminal", "02 08:00", "02 12:00")) == "voyage_closed"
  })
}

test "a terminal's stoppage keeps its time on all of that terminal's deliveries until it's withdrawn" {
  with_server(() => {
    trip = new_trip(plain_pair.at_one_terminal())
    first = trip.disputed(trip.stoppage(trip.mill, "terminal", "02 08:00", "02 12:00"))
    expect act(trip.skipper, "concede", first).status() == 200
    expect summary(trip.stoppage(trip.brewery, "terminal", "02 08:00", "02 12:00")) == "duplicate"
    expect trip.stoppage(trip.brewery, "rain", "02 08:00", "02 12:00").status() == 201

    other = trip.again(plain.named("26-02")).unloaded()
    expect other.stoppage(other.mill, "terminal", "02 08:00", "02 12:00").status() == 201

    _ = act(trip.veghel.client, "release", first)
    expect trip.withdraw(first) == "200"
    expect trip.stoppage(trip.brewery, "terminal", "02 08:00", "02 12:00").status() == 201
  })
}

test "of two terminal's stoppages that share time, just one is entered, however they overlap" {
  set_time_limit(5m)
  lead = each(-8..=8)
  with_server(() => {
    trip = new_trip(with_all_terms().at_one_terminal())
    deliveries = [trip.mill, trip.brewery]
    replies =
      helpers.overlap(lead, i => trip.stoppage(deliveries[i], "terminal", "22 0{i}:00", "22 09:00"))
    expect replies.map(summary).sorted() == ["201", "duplicate"]
    expect trip.skipper.get("/entries").int_at("items.size") == 1
  })
}

// What becomes of a stoppage once it's entered. Narrowing leaves its first hour.
type Ending = unanswered | confirmed | disputed | conceded | rejected | narrowed | withdrawn
type Hour = Int where 10 <= it < 16
type Length = Int where 1 <= it <= 3
data Drawn { is_mill: Bool, from: Hour, length: Length, ending: Ending }

fn Drawn.has(self, hour: Int) -> Bool { @from <= hour < @from + @length }

fn Drawn.counts(self, hour: Int) -> Bool {
  @ending is :unanswered | :confirmed or (@ending == :narrowed and hour == @from)
}

fn Drawn.end(self, trip: Trip, terminal: TestClient, entry: Reply) {
  if @ending == :unanswered { return }
  expect act(terminal, if @ending == :confirmed { "confirm" } else { "dispute" }, entry).status()
    == 200
  last = match @ending {
    :conceded => act(trip.skipper, "concede", entry)
    :rejected => helpers.reject(entry)
    :narrowed => helpers.uphold(entry, [trip.time_value("ends_at", "02 {@from + 1}:00")])
    :withdrawn => act(trip.skipper, "withdraw", act(terminal, "release", entry))
    else => return
  }

  expect last.status() == 200
}

const hours = [10, 11, 12, 13, 14, 15, 16, 17]

// The mill is being unloaded throughout, so it has every minute.
test "a terminal's stoppage is refused only for shared time, and no other frees what's confirmed" (
  drawn: [Drawn; 5],
  is_one_terminal: Bool,
) {
  set_time_limit(10m)
  with_server(() => {
    trip = new_trip(if is_one_terminal { plain_pair.at_one_terminal() } else { plain_pair })
    second = if is_one_terminal { trip.veghel } else { trip.lieshout }
    _ = trip.slip(trip.wheat, 1_000, "02 10:00", "02 18:00")
    trip.confirm_all()

    var entered = List<Drawn>()
    for it in drawn {
      (delivery, terminal) = if it.is_mill {
        (trip.mill, trip.veghel)
      } else {
        (trip.brewery, second)
      }

      entry = trip.stoppage(delivery, "terminal", "02 {it.from}:00", "02 {it.from + it.length}:00")
      if entry.status() == 201 {
        it.end(trip, terminal.client, entry)
        if it.ending != :withdrawn { entered.push(it) }
      } else {
        expect summary(entry) == "duplicate"
        expect entered.any(
          other => (is_one_terminal or other.is_mill == it.is_mill)
            and hours.any(hour => other.has(hour) and it.has(hour))
        )
      }
    }

    // An hour is counted if it has no stoppage, or has one that leaves it counted.
    at_its_terminal = entered.filter(it => it.is_mill or is_one_terminal)
    counted = hours.count(hour => {
      over = at_its_terminal.filter(it => it.has(hour))
      over.is_empty() or over.any(it => it.counts(hour))
    })

    expect trip.agreed_cents(0) == 6_000 * counted
  })
}
