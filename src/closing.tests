import keys
import tasks
import time
import server/scenarios { Reply, TestClient }
import ./contracts { pair_with_nights, plain, with_nights }
import ./helpers { Trip, act, new_parties, new_trip, summary, with_server }
import ./timesheet { Cause }

with scenarios
with Keys, keys.KeyChecks = helpers.server_keys()

test "a voyage closes only when its last kilogram is accounted for" {
  with_server(() => {
    trip = new_trip()
    _ = trip.slip(trip.wheat, 500_000, "22 08:00", "22 12:00")
    _ = trip.slip(trip.rye, 99_999, "22 12:00", "22 13:00")
    _ = trip.shortage(trip.barley, 400_000)
    expect trip.close().text_at("code") == "unsettled_entries"
    trip.confirm_all()
    expect trip.close().text_at("code") == "cargo_unaccounted"

    last = trip.slip(trip.rye, 1, "22 13:00", "22 13:01")
    _ = act(trip.veghel.client, "dispute", last)
    expect trip.close().text_at("code") == "unsettled_entries"
    _ = act(trip.skipper, "withdraw", last)
    _ = trip.shortage(trip.rye, 1)

    expect trip.veghel.client.post("/voyages/{trip.id}/close", "").status() == 403
    expect trip.close().text_at("closed_at").starts_with("2027-03-01")
    expect trip.close().text_at("code") == "voyage_closed"
  })
}

test "after closing, only a disputed stoppage can change" {
  with_server(() => {
    trip = new_trip()
    terminal = trip.veghel.client
    trip.unload_slowly()
    rain = trip.stoppage(trip.mill, "rain", "22 08:00", "22 09:00")
    trip.confirm_all()
    hatch = trip.stoppage(trip.mill, "barge", "22 09:00", "22 10:00")
    crane = trip.stoppage(trip.mill, "terminal", "22 11:00", "22 12:00")
    for entry in [hatch, crane] { _ = act(terminal, "dispute", entry) }
    for entry in [rain, hatch, crane] { expect act(terminal, "release", entry).status() == 200 }
    expect trip.close().status() == 200

    for refused in [
      act(trip.skipper, "withdraw", rain),
      act(trip.skipper, "withdraw", hatch),
      act(trip.skipper, "withdraw", crane),
      trip.stoppage(trip.mill, "rain", "22 10:00", "22 11:00"),
      trip.shortage(trip.rye, 0),
      trip.skipper.delete("/voyages/{trip.id}"),
    ] {
      expect refused.text_at("code") == "voyage_closed"
    }

    expect act(terminal, "confirm", hatch).status() == 200
  })
}

test "a voyage can be deleted once its entries are withdrawn" {
  with_server(() => {
    trip = new_trip()
    slip = trip.slip(trip.rye, 1, "22 13:00", "22 14:00")
    expect trip.skipper.delete("/voyages/{trip.id}").text_at("code") == "has_entries"
    _ = act(trip.skipper, "withdraw", slip)
    expect new_trip(skipper: "bo").skipper.delete("/voyages/{trip.id}").status() == 404
    expect trip.skipper.delete("/voyages/{trip.id}").status() == 204
    expect trip.statement().status() == 404
  })
}

// ## Races

// What can be sent while a voyage is being closed.
type Rival =
  | take_back_shortage
  | add_stoppage
  | withdraw_slip
  | withdraw_rain
  | confirm_dispute
  | uphold_dispute
  | close_again

// A voyage that's ready to close, whose slip and rain the skipper may still withdraw.
data Race { trip: Trip, slip: Reply, rain: Reply, crane: Reply }

fn new_race() -> Race {
  trip = new_trip()
  terminal = trip.veghel.client
  _ = trip.shortage(trip.wheat, 500_000)
  _ = trip.shortage(trip.barley, 400_000)
  slip = trip.slip(trip.rye, 100_000, "22 08:00", "22 18:00")
  rain = trip.stoppage(trip.mill, "rain", "22 08:00", "22 09:00")
  for entry in [slip, rain] {
    for action in ["confirm", "release"] { expect act(terminal, action, entry).status() == 200 }
  }

  crane = trip.stoppage(trip.mill, "terminal", "22 09:00", "22 09:30")
  expect act(terminal, "dispute", crane).status() == 200
  Race { trip, slip, rain, crane }
}

// The first request closes the voyage, and the second is its rival.
fn Race.send_nth(self, rival: Rival, nth: Int) -> Reply {
  if nth == 0 { return @trip.close() }
  match rival {
    :take_back_shortage => @trip.shortage(@trip.wheat, 0)
    :add_stoppage => @trip.stoppage(@trip.mill, "barge", "22 10:00", "22 11:00")
    :withdraw_slip => act(@trip.skipper, "withdraw", @slip)
    :withdraw_rain => act(@trip.skipper, "withdraw", @rain)
    :confirm_dispute => act(@trip.veghel.client, "confirm", @crane)
    :uphold_dispute => helpers.uphold(@crane)
    :close_again => @trip.close()
  }
}

// The status or refusal of the closing and of its rival, and then the mill's claim if it has one.
type Outcome = (Text, Text, (Int, Int)?)

fn Race.outcome(self, replies: [Reply]) -> Outcome {
  is_closed = @trip.skipper.get("/voyages/{@trip.id}").contains("closed_at")
  if not is_closed {
    expect @trip.skipper.get("/claims").int_at("items.size") == 0
  }

  (summary(replies[0]), summary(replies[1]), if is_closed { @trip.claims()[0] } else { none })
}

fn if_closed_first(rival: Rival) -> Outcome {
  if rival is :confirm_dispute | :uphold_dispute {
    ("200", "200", (18_000, 0))
  } else {
    ("200", "voyage_closed", (15_000, 3_000))
  }
}

table if_closed_last(rival: Rival) -> Outcome {
  :take_back_shortage => ("cargo_unaccounted", "200", none)
  :add_stoppage       => ("unsettled_entries", "201", none)
  :withdraw_slip      => ("cargo_unaccounted", "200", none)
  :withdraw_rain      => ("200", "200", (21_000, 3_000))
  :confirm_dispute    => ("200", "200", (18_000, 0))
  :uphold_dispute     => ("200", "200", (18_000, 0))
  :close_again        => ("voyage_closed", "200", (15_000, 3_000))
}

test "closing and any other write end as if one came first, however they overlap" {
  set_time_limit(5m)
  (rival, lead) = (each(Rival.all), each(-12..=12))
  with_server(() => {
    race = new_race()
    outcome = race.outcome(helpers.overlap(lead, i => race.send_nth(rival, i)))
    expect outcome == if_closed_first(rival) or outcome == if_closed_last(rival)

    // The furthest leads reach both endings.
    if lead == 12 { expect outcome == if_closed_first(rival) }
    if lead == -12 { expect outcome == if_closed_last(rival) }
  })
}

test "closing and any other write end as if one came first, however their tasks take turns" {
  set_time_limit(5m)
  rival = each(Rival.all)
  with_server(() => {
    race = new_race()
    outcome =
      race.outcome(simulate(only: [], () => tasks.map_index(2, i => race.send_nth(rival, i))))
    expect outcome == if_closed_first(rival) or outcome == if_closed_last(rival)
  })
}

// ## Two voyages of one barge

// The mill has given notice at 06:00, and owes 540 euros for unloading from then until 16:00.
fn closed_on_monday(reference: Str = "26-01") -> Trip {
  trip = new_trip(with_nights.named(reference))
  _ = act(trip.veghel.client, "confirm", trip.notice(trip.mill, "02 06:00"))
  expect trip.unloaded().closed().claims() == [(54_000, 0)]
  trip
}

test "a voyage that shares time with a closed one closes only once that's a barge's delay" {
  with_server(() => {
    first = closed_on_monday()
    second = first.again(with_nights.named("26-02", "VERTROUWEN")).unloaded("02 06:00", "02 18:00")
    _ = act(second.veghel.client, "confirm", second.notice(second.mill, "02 06:00"))
    refused = second.close()
    expect refused.status() == 409
    expect refused.text_at("code") == "overlapping_voyage"
    expect refused.text_at("error").contains("26-01")
    expect second.skipper.get("/claims?voyage_id={second.id}").int_at("items.size") == 0

    _ = second.stoppage(second.mill, "barge", "02 06:00", "02 16:00")
    second.confirm_all()
    expect second.close().status() == 200
    expect second.claims() == [(6_000, 0)]
    expect first.claims() == [(54_000, 0)]
  })
}

test "a voyage may begin as the last one ends, but not a minute sooner" {
  with_server(() => {
    first = closed_on_monday()
    early = first.again(with_nights.named("26-02")).unloaded("02 15:59", "02 18:00")
    expect early.close().text_at("code") == "overlapping_voyage"

    next = first.again(with_nights.named("26-03")).unloaded("02 16:00", "02 18:00")
    expect next.close().status() == 200
    expect next.claims() == [(6_000, 0)]
  })
}

test "another barge's voyage isn't compared, and nor is another skipper's" {
  with_server(() => {
    first = closed_on_monday()
    for other in [first.again(with_nights.named("26-02", "Hoop")), new_trip(with_nights, "bo")] {
      expect other.unloaded("02 06:00", "02 18:00").close().status() == 200
      expect other.claims() == [(66_000, 0)]
    }
  })
}

test "a barge is the same whatever apostrophes, hyphens or spaces its name is typed with" {
  with_server(() => {
    first = new_trip(plain.named("first", "'t Hof")).unloaded()
    expect first.close().status() == 200
    for name in ["\u{2019}t Hof", "\u{b4}t Hof", "t-hof", "'t  Hof", "'t\u{a0}Hof"] {
      expect summary(first.again(plain.named(name, name)).unloaded().close())
        == "overlapping_voyage"
    }

    others = ["'t Hof 2", "'t Höf", "***", "---"].map(
      name => first.again(plain.named(name, name)).unloaded()
    )
    for other in others { expect other.close().status() == 200 }
    expect summary(others[0].correct(`{"barge": "T HOF"}`)) == "overlapping_voyage"
    expect summary(others[3].correct(`{"barge": " *** "}`)) == "overlapping_voyage"
    expect first.claims() == [(60_000, 0)]
  })
}

test "a barge's name is another's if a letter or digit differs, and not if only its punctuation does" {
  with_server(() => {
    first = new_trip(plain.named("first", "Hoop 1-2")).unloaded().closed()
    for (name, reply) in [
      ("Hoop 12", "overlapping_voyage"),
      ("ms Hoop 12", "200"),
      ("H0op 12", "200"),
    ] {
      expect summary(first.again(plain.named(name, name)).unloaded().close()) == reply
    }
  })
}

test "of several closed voyages that share its time, the refusal names the first that was entered" {
  with_server(() => {
    first = new_trip(plain.named("26-01")).unloaded("02 11:00", "02 16:00")
    second = first.again(plain.named("26-02")).unloaded("02 06:00", "02 11:00")
    third = first.again(plain.named("26-03")).unloaded()
    for trip in [second, first] { expect trip.closed().claims() == [(30_000, 0)] }

    refused = third.close()
    expect summary(refused) == "overlapping_voyage"
    expect refused.text_at("error").contains("26-01") and not refused.contains("26-02")
  })
}

test "the refusal has the closed voyage's reference as it was typed" {
  reference: Text = each(`"Maas" \ {reference} é`, "🚢".repeat(100))
  with_server(() => {
    second = closed_on_monday(reference).again(with_nights).unloaded("02 06:00", "02 07:00")
    expect second.close().text_at("error")
      == "Voyage {reference} has counted or disputed some of the same time."
  })
}

test "the other reasons for refusing to close come before an overlap" {
  with_server(() => {
    second = closed_on_monday().again(with_nights.named("26-02"))
    _ = second.slip(second.wheat, 499_999, "02 06:00", "02 18:00")
    expect summary(second.close()) == "unsettled_entries"
    second.confirm_all()
    expect summary(second.close()) == "cargo_unaccounted"
    _ = second.shortage(second.wheat, 1)
    expect summary(second.close()) == "overlapping_voyage"
  })
}

test "of two voyages that share time, just one closes, however their closings overlap" {
  set_time_limit(5m)
  lead = each(-12..=12)
  with_server(() => {
    parties = new_parties()
    trips = ["26-01", "26-02"].map(it => parties.trip(with_nights.named(it)).unloaded())
    replies = helpers.overlap(lead, i => trips[i].close())
    expect replies.map(summary).sorted() == ["200", "overlapping_voyage"]
    expect parties.skipper.get("/claims").int_at("items.size") == 1
  })
}

// The first four are one barge.
table Barge | typed: Str  | skipper: Int | hull: Int {
  plain     | "Daniël"    | 0            | 0
  capitals  | "DANIËL"    | 0            | 0
  spaced    | "  daniël " | 0            | 0
  dotted    | "Dani-ël."  | 0            | 0
  similar   | "Daniel"    | 0            | 1
  namesake  | "Daniël"    | 1            | 2
}

// Times are whole hours from Monday 12:00, so that they often meet, and some fall in the night.
type Hour = Int where 0 <= it < 8
type Length = Int where 1 <= it <= 3
data Hours { start: Hour, length: Length }

fn Hours.from(self) -> Text { "02 {12 + @start}:00" }
fn Hours.to(self) -> Text { "02 {12 + @start + @length}:00" }

data DrawnStoppage { cause: Cause, hours: Hours, is_disputed: Bool }

// A delivery that has no slip is all short.
data DrawnDelivery { notice: Hours?, slip: Hours?, stoppage: DrawnStoppage? }
data DrawnVoyage { barge: Barge, mill: DrawnDelivery, brewery: DrawnDelivery }

fn DrawnDelivery.enter(self, trip: Trip, delivery: Int, line: Int, terminal: TestClient) {
  if @notice is some(hours) {
    _ = act(terminal, "confirm", trip.notice(delivery, hours.from()))
  }

  _ = if @slip is some(hours) {
    act(terminal, "confirm", trip.slip(line, 500_000, hours.from(), hours.to()))
  } else {
    trip.shortage(line, 500_000)
  }

  if @stoppage is some(it) {
    entry = trip.stoppage(delivery, it.cause.name, it.hours.from(), it.hours.to())
    _ = act(terminal, if it.is_disputed { "dispute" } else { "confirm" }, entry)
  }
}

// Each minute that the voyage's statement shows as counted or disputed.
fn priced_minutes(trip: Trip) -> Set<Int> {
  shown = trip.statement()
  var found = Set<Int>()
  for delivery in 0..shown.int_at("deliveries.size") {
    rows = "deliveries.{delivery}.timesheet"
    for i in 0..shown.int_at("{rows}.size") {
      if shown.text_at("{rows}.{i}.treatment") is not "counted" | "disputed" { continue }
      ends = ["starts_at", "ends_at"].map(
        field => time.parse(shown.text_at("{rows}.{i}.{field}")) else panic("it's a time")
      )
      for minute in ends[0].seconds() / 60..ends[1].seconds() / 60 { found.add(minute) }
    }
  }

  found
}

test "a voyage closes exactly if none of its priced minutes is priced already for its barge" (
  drawn: [DrawnVoyage; 4],
) {
  set_time_limit(10m)
  with_server(() => {
    skippers = [new_parties(), new_parties("bo")]
    var taken = List.filled(3, Set<Int>())
    for i, it in drawn {
      trip = skippers[it.barge.skipper].trip(pair_with_nights.named("26-0{i}", it.barge.typed))
      it.mill.enter(trip, trip.mill, trip.wheat, trip.veghel.client)
      it.brewery.enter(trip, trip.brewery, trip.barley, trip.lieshout.client)

      priced = priced_minutes(trip)
      if taken[it.barge.hull].has_any(priced) {
        expect summary(trip.close()) == "overlapping_voyage"
      } else {
        expect summary(trip.close()) == "200"
        taken[it.barge.hull].add_all(priced)
      }

      expect priced_minutes(trip) == priced
    }
  })
}
