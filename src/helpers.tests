// What the scenes share. They run the real server beside an empty database, on a simulated network
// and a clock that starts on Monday 2027-03-01, just after 09:00 UTC.
import json
import keys { FakeKeys }
import tasks
import server/db { Schema }
import server/scenarios { Reply, TestClient, as_user, set_peer, wait }
import server/test_db
import ./database
import ./main

const admin_token: Str = "the admin's token for tests"

// The test database accepts any client, so its password is empty.
pub fn server_keys() -> FakeKeys {
  FakeKeys.with_keys([("DATABASE_URL", "".bytes), ("ADMIN_TOKEN", admin_token.bytes)])
}

pub fn with_server(scene: fn()) { test_db.run(main.main, database.Migrations.steps, scene) }

pub fn with_token(name: Str, token: Str) -> TestClient {
  as_user(name).with_header("authorization", "Bearer {token}")
}

pub fn association() -> TestClient { with_token("association", admin_token) }

pub data Account { id: Int, client: TestClient }

pub fn add_account(name: Str, role: Str) -> Account {
  body = json.object().text("name", name).text("role", role).finish()
  id = association().post("/accounts", body).int_at("id")
  sign_in(name, id)
}

pub fn sign_in(name: Str, id: Int) -> Account {
  token = association().post("/accounts/{id}/token", "").text_at("token")
  Account { id, client: with_token(name, token) }
}

// The contract allows 10 hours: 6 for the mill's 600 tonnes at the first terminal, and 4 for the
// brewery's 400 at the second. A minute beyond that costs one euro.
pub fn contract(first_terminal: Int, second_terminal: Int, name: Str = "ann") -> Text {
  template: Text =
    `{"reference":"NAME 27-01","barge":"NAME barge","loaded_at":"2027-02-15T08:00:00Z",`
      + `"terms":{"allowed_hours":10,"hourly_rate_cents":6000,"notice_hours":1,"rain_counts":false,`
      + `"night":{"from":"18:00","to":"06:00"},"rest_days":["sunday"],"holidays":["2027-02-23"]},`
      + `"deliveries":[{"receiver":"NAME mill","terminal_id":FIRST,"lines":[`
      + `{"goods":"wheat","loaded_kg":500000},{"goods":"rye","loaded_kg":100000}]},`
      + `{"receiver":"NAME brewery","terminal_id":SECOND,"lines":[{"goods":"barley","loaded_kg":400000}]}]}`

  template
    .replace("NAME", name)
    .replace("FIRST", "{first_terminal}")
    .replace("SECOND", "{second_terminal}")
}

// A voyage under that contract, with its parties and the ids of its deliveries and lines.
pub data Trip {
  id: Int,
  month: Text,
  skipper: TestClient,
  veghel: Account,
  lieshout: Account,
  mill: Int,
  brewery: Int,
  wheat: Int,
  rye: Int,
  barley: Int,
}

pub fn new_trip(name: Str = "ann") -> Trip {
  skipper = add_account(name, "skipper").client
  (veghel, lieshout) = (add_account("Veghel", "terminal"), add_account("Lieshout", "terminal"))
  add_voyage(skipper, veghel, lieshout, name)
}

// Another voyage for the same skipper and terminals.
pub fn Trip.again(self, name: Str) -> Trip { add_voyage(@skipper, @veghel, @lieshout, name) }

// A voyage whose two deliveries are both at Veghel.
pub fn Trip.at_one_terminal(self) -> Trip { add_voyage(@skipper, @veghel, @veghel, "one terminal") }

fn add_voyage(skipper: TestClient, veghel: Account, lieshout: Account, name: Str) -> Trip {
  added = skipper.post("/voyages", contract(veghel.id, lieshout.id, name))
  Trip {
    id: added.int_at("voyage.id"),
    month: "2027-02",
    skipper,
    veghel,
    lieshout,
    mill: added.int_at("deliveries.0.id"),
    brewery: added.int_at("deliveries.1.id"),
    wheat: added.int_at("lines.0.id"),
    rye: added.int_at("lines.1.id"),
    barley: added.int_at("lines.2.id"),
  }
}

// ## The owner's contracts
// These are other voyages for a trip's parties, loaded on 1 November 2026. They have the same rate
// and nights, but no notice period, rest days or holidays. Each delivery is one line, of 500 tonnes
// unless it says otherwise.

pub const no_such_id = 0

// The mill's wheat, with 1 allowed hour.
pub fn Trip.one_delivery(
  self,
  reference: Str = "26-01",
  barge: Str = "Vertrouwen",
  rain_counts: Bool = false,
) -> Trip {
  @in_november(reference, barge, 1, [@veghel.id], rain_counts)
}

// The mill's wheat and then the brewery's barley, with 4 allowed hours each.
pub fn Trip.two_deliveries(self, reference: Str = "26-01", barge: Str = "Vertrouwen") -> Trip {
  @in_november(reference, barge, 8, [@veghel.id, @lieshout.id])
}

// The mill's wheat, with 1 allowed hour and no nights, on a barge whose name is mistyped.
pub fn Trip.mistyped(self, reference: Str = "27-10") -> Trip {
  @in_november(reference, "Vertrouwn", 1, [@veghel.id], has_nights: false)
}

// 1,000 kg for each terminal, with no allowed hours and no nights.
pub fn Trip.small(
  self,
  terminals: [Int],
  reference: Str = "26-01",
  barge: Str = "Vertrouwen",
  rain_counts: Bool = false,
) -> Trip {
  @in_november(reference, barge, 0, terminals, rain_counts, has_nights: false, kg: 1_000)
}

// The mill has signed for all of its cargo, and owes 600 euros.
pub fn Trip.signed_by_mill(self, reference: Str = "26-01", barge: Str = "Vertrouwen") -> Trip {
  trip = @small([@veghel.id], reference, barge)
  _ = trip.slip(trip.wheat, 1_000, "02 06:00", "02 16:00")
  trip.confirm_all()
  trip
}

// The mill is 100 kg short, and owes 60 euros. The brewery waited from 06:00 to 14:00, has signed
// for all of its cargo, and owes 600.
pub fn Trip.signed_by_both(self, rain_counts: Bool = false) -> Trip {
  trip = @small([@veghel.id, @lieshout.id], rain_counts: rain_counts)
  _ = trip.slip(trip.wheat, 900, "02 04:00", "02 05:00")
  _ = trip.shortage(trip.wheat, 100)
  _ = trip.notice(trip.brewery, "02 06:00")
  _ = trip.slip(trip.barley, 1_000, "02 14:00", "02 16:00")
  trip.confirm_all()
  trip
}

fn Trip.in_november(
  self,
  reference: Str,
  barge: Str,
  hours: Int,
  terminals: [Int],
  rain_counts: Bool = false,
  has_nights: Bool = true,
  kg: Int = 500_000,
) -> Trip {
  delivery = `{"receiver":"r","terminal_id":ID,"lines":[{"goods":"grain","loaded_kg":KG}]}`
  template: Text = `{"reference":REFERENCE,"barge":BARGE,"loaded_at":"2026-11-01T08:00:00Z",`
    + `"terms":{"allowed_hours":HOURS,"hourly_rate_cents":6000,"rain_counts":RAIN,`
    + `"night":NIGHT},"deliveries":[DELIVERIES]}`
  body = template
    .replace("HOURS", "{hours}")
    .replace("RAIN", "{rain_counts}")
    .replace("NIGHT", if has_nights { `{"from":"18:00","to":"06:00"}` } else { "null" })
    .replace("DELIVERIES", terminals.map(id => delivery.replace("ID", "{id}")).join(","))
    .replace("KG", "{kg}")
    .replace("REFERENCE", json.quote(reference))
    .replace("BARGE", json.quote(barge))

  added = @skipper.post("/voyages", body)
  has_brewery = terminals.size > 1
  Trip {
    ..self,
    id: added.int_at("voyage.id"),
    month: "2026-11",
    mill: added.int_at("deliveries.0.id"),
    brewery: if has_brewery { added.int_at("deliveries.1.id") } else { no_such_id },
    wheat: added.int_at("lines.0.id"),
    rye: no_such_id,
    barley: if has_brewery { added.int_at("lines.1.id") } else { no_such_id },
  }
}

// ## Requests

// Turns "22 08:00" into that Dutch time on the 22nd of the trip's month. 22 February 2027 and
// 2 November 2026 are Mondays.
pub fn Trip.time(self, day_and_time: Str) -> Text {
  "{@month}-{day_and_time.replace(" ", "T")}:00+01:00"
}

pub fn Trip.notice(self, delivery: Int, at: Str) -> Reply {
  @skipper.post("/deliveries/{delivery}/notices", json.object().text("at", @time(at)).finish())
}

pub fn Trip.stoppage(self, delivery: Int, cause: Str, from: Str, to: Str) -> Reply {
  body =
    json.object().text("cause", cause).text("starts_at", @time(from)).text("ends_at", @time(to))
  @skipper.post("/deliveries/{delivery}/stoppages", body.finish())
}

// A slip is numbered by the time that it starts.
pub fn Trip.slip(self, line: Int, kg: Int, from: Str, to: Str) -> Reply {
  body = json.object()
    .text("slip_number", from)
    .int("kg", kg)
    .text("starts_at", @time(from))
    .text("ends_at", @time(to))
  @skipper.post("/lines/{line}/slips", body.finish())
}

pub fn Trip.shortage(self, line: Int, kg: Int) -> Reply {
  @skipper.put("/lines/{line}/shortage", json.object().int("kg", kg).finish())
}

// Sends an action, such as "confirm", for the entry that a reply shows.
pub fn act(client: TestClient, action: Str, entry: Reply) -> Reply {
  body = if action == "dispute" { `{"reason":"Our log says otherwise."}` } else { "" }
  client.post("/entries/{entry.int_at("id")}/{action}", body)
}

// Returns the `summary` of the skipper's try to withdraw an entry.
pub fn Trip.withdraw(self, entry: Reply) -> Text { summary(act(@skipper, "withdraw", entry)) }

// Has the mill's terminal dispute an entry.
pub fn Trip.disputed(self, entry: Reply) -> Reply { act(@veghel.client, "dispute", entry) }

// Each of `values` is a member of the body, such as `"kg":1`.
pub fn rule(client: TestClient, outcome: Str, entry: Reply, values: [Text] = []) -> Reply {
  members: List<Text> = [`"outcome":` + json.quote(outcome), `"reason":"We read both logs."`]
  client.post("/entries/{entry.int_at("id")}/ruling", "\{{(members + values).join(",")}}")
}

pub fn Trip.time_value(self, field: Str, day_and_time: Str) -> Text {
  "{json.quote(field)}:{json.quote(@time(day_and_time))}"
}

pub fn uphold(entry: Reply, values: [Text] = []) -> Reply {
  rule(association(), "upheld", entry, values)
}

pub fn reject(entry: Reply) -> Reply { rule(association(), "rejected", entry) }

pub fn Trip.confirm_all(self, skips_stoppages: Bool = false) {
  for terminal in [@veghel.client, @lieshout.client] {
    waiting = terminal.get("/entries?status=pending")
    for i in 0..waiting.int_at("items.size") {
      if skips_stoppages and waiting.text_at("items.{i}.kind") == "stoppage" { continue }
      expect terminal.post("/entries/{waiting.int_at("items.{i}.id")}/confirm", "").status() == 200
    }
  }
}

pub fn Trip.statement(self) -> Reply { @skipper.get("/voyages/{@id}/statement") }

pub fn Trip.agreed_cents(self, delivery: Int) -> Int {
  @statement().int_at("deliveries.{delivery}.agreed_cents")
}

// Each delivery's agreed and disputed cents, as the statement shows them.
pub fn Trip.amounts(self) -> List<(Int, Int)> { amounts_in(@statement(), "deliveries") }

// The mill's clock starts on Monday at 08:00, and Tuesday is a holiday. It finishes on Wednesday at
// 10:00, after 14 working hours. The brewery has been waiting since Monday too, and finishes 6
// hours after the mill. So they owe for 8 hours and for 2.
pub fn Trip.unload_slowly(self) {
  expect @notice(@mill, "22 07:00").status() == 201
  expect @notice(@brewery, "22 12:00").status() == 201
  expect @slip(@wheat, 500_000, "22 14:00", "22 18:00").status() == 201
  expect @slip(@rye, 100_000, "24 09:00", "24 10:00").status() == 201
  expect @slip(@barley, 400_000, "24 13:00", "24 16:00").status() == 201
}

// For two deliveries. The mill gave notice first, but the barge lay a day at the brewery's broken
// crane. This enters and confirms all but that stoppage and the mill's slip.
pub fn Trip.unload_brewery_first(self) {
  _ = @notice(@mill, "02 06:00")
  _ = @notice(@brewery, "02 07:00")
  _ = @slip(@barley, 250_000, "02 07:00", "02 09:00")
  _ = @slip(@barley, 250_000, "03 09:00", "03 11:00")
  @confirm_all()
}

pub fn Trip.broken_crane(self) -> Reply { @stoppage(@brewery, "terminal", "02 09:00", "03 09:00") }
pub fn Trip.unload_mill_last(self) -> Reply { @slip(@wheat, 500_000, "03 12:00", "03 15:00") }

pub fn Trip.close(self) -> Reply { @skipper.post("/voyages/{@id}/close", "") }

pub fn Trip.correct(self, body: Str) -> Reply { @skipper.patch("/voyages/{@id}", body) }

pub fn Trip.pay(self, claim_id: Int, cents: Int, reference: Str) -> Reply {
  body = json.object().int("cents", cents).text("reference", reference)
  @skipper.post("/claims/{claim_id}/payments", body.finish())
}

// Returns each delivery's agreed and disputed cents, which its claim and the statement have to
// agree on.
pub fn Trip.claims(self) -> List<(Int, Int)> {
  saved = amounts_in(@skipper.get("/claims?voyage_id={@id}"), "items")
  expect saved == @amounts()
  saved
}

fn amounts_in(reply: Reply, list: Str) -> List<(Int, Int)> {
  List.filled_by(
    reply.int_at("{list}.size"),
    i => (reply.int_at("{list}.{i}.agreed_cents"), reply.int_at("{list}.{i}.disputed_cents")),
  )
}

// A conflict's code, or any other reply's status.
pub fn summary(reply: Reply) -> Text {
  if reply.status() == 409 { reply.text_at("code") } else { "{reply.status()}" }
}

// Sends two requests, and returns their replies. Each call to the database is made to take one step
// of time, and the first request has a lead of so many steps, or lags if that's negative.
pub fn overlap(lead: Int, send: concurrent fn(Int) -> Reply) -> List<Reply> {
  step = 10ms
  set_peer("sql", :slow(step))
  tasks.map_index(2, i => {
    wait(step * max(if i == 0 { -lead } else { lead }, 0))
    send(i)
  })
}
