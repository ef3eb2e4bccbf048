// What the scenes share. They run the real server beside an empty database, on a simulated network
// and a clock that starts on Monday 2027-03-01, just after 09:00 UTC.
import json
import keys { FakeKeys }
import sql
import tasks
import server/db { Schema }
import server/scenarios { Reply, TestClient, as_user, set_peer, wait }
import server/test_db
import ./contracts { Contract }
import ./database
import ./main

const admin_token: Str = "the admin's token for tests"

// The test database accepts any client, so its password is empty.
pub fn server_keys() -> FakeKeys {
  FakeKeys.with_keys([("DATABASE_URL", "".bytes), ("ADMIN_TOKEN", admin_token.bytes)])
}

pub fn with_server(scene: fn()) { test_db.run(main.main, database.Migrations.steps, scene) }

// Runs a statement on the scene's database, and expects it to change a row.
pub fn expect_allowed(statement: sql.Statement) {
  with db.Pool = db.new_pool(), db.Db = test_db.of_scene() { expect db.execute(statement) > 0 }
}

pub fn with_token(name: Str, token: Str) -> TestClient {
  as_user(name).with_header("authorization", "Bearer {token}")
}

pub fn association() -> TestClient { with_token("association", admin_token) }

pub data Account { id: Int, client: TestClient }

pub fn add_account(name: Str, role: Str) -> Account {
  body = json.object().text("name", name).text("role", role).finish()
  id = association().post("/accounts", body).int_at("id")
  sign_in(name, id)
}

pub fn sign_in(name: Str, id: Int) -> Account {
  token = association().post("/accounts/{id}/token", "").text_at("token")
  Account { id, client: with_token(name, token) }
}

// ## Voyages

pub data Parties { skipper: TestClient, veghel: Account, lieshout: Account }

// Adds a skipper and two terminals, who have no voyage yet.
pub fn new_parties(skipper: Str = "ann") -> Parties {
  Parties {
    skipper: add_account(skipper, "skipper").client,
    veghel: add_account("Veghel", "terminal"),
    lieshout: add_account("Lieshout", "terminal"),
  }
}

pub fn Parties.send(self, contract: Contract) -> Reply {
  @skipper.post("/voyages", contract.body(@veghel.id, @lieshout.id))
}

// A voyage, with its parties and the ids of its deliveries and lines. One that its contract doesn't
// have is `no_such_id`.
pub data Trip {
  id: Int,
  contract: Contract,
  skipper: TestClient,
  veghel: Account,
  lieshout: Account,
  mill: Int,
  brewery: Int,
  wheat: Int,
  rye: Int,
  barley: Int,
}

pub const no_such_id = 0

fn id_of(added: Reply, list: Str, field: Str, name: Str) -> Int {
  for i in 0..added.int_at("{list}.size") {
    if added.text_at("{list}.{i}.{field}").ends_with(name) { return added.int_at("{list}.{i}.id") }
  }

  no_such_id
}

pub fn Parties.trip(self, contract: Contract) -> Trip {
  added = @send(contract)
  Trip {
    id: added.int_at("voyage.id"),
    contract,
    skipper: @skipper,
    veghel: @veghel,
    lieshout: @lieshout,
    mill: id_of(added, "deliveries", "receiver", "mill"),
    brewery: id_of(added, "deliveries", "receiver", "brewery"),
    wheat: id_of(added, "lines", "goods", "wheat"),
    rye: id_of(added, "lines", "goods", "rye"),
    barley: id_of(added, "lines", "goods", "barley"),
  }
}

// Adds new parties, and their one voyage.
pub fn new_trip(contract: Contract = contracts.with_all_terms(), skipper: Str = "ann") -> Trip {
  new_parties(skipper).trip(contract)
}

pub fn Trip.parties(self) -> Parties {
  Parties { skipper: @skipper, veghel: @veghel, lieshout: @lieshout }
}

// Adds another voyage for the same parties.
pub fn Trip.again(self, contract: Contract) -> Trip { @parties().trip(contract) }

// ## Requests

// Turns "22 08:00" into that Dutch time on the 22nd of the month of loading. 22 February 2027 and
// 2 November 2026 are Mondays.
pub fn Trip.time(self, day_and_time: Str) -> Text {
  "{@contract.loaded_at.first_bytes("2026-11".size)}-{day_and_time.replace(" ", "T")}:00+01:00"
}

pub fn Trip.notice(self, delivery: Int, at: Str) -> Reply {
  @skipper.post("/deliveries/{delivery}/notices", json.object().text("at", @time(at)).finish())
}

pub fn Trip.stoppage(self, delivery: Int, cause: Str, from: Str, to: Str) -> Reply {
  body =
    json.object().text("cause", cause).text("starts_at", @time(from)).text("ends_at", @time(to))
  @skipper.post("/deliveries/{delivery}/stoppages", body.finish())
}

// A slip is numbered by the time that it starts.
pub fn Trip.slip(self, line: Int, kg: Int, from: Str, to: Str) -> Reply {
  body = json.object()
    .text("slip_number", from)
    .int("kg", kg)
    .text("starts_at", @time(from))
    .text("ends_at", @time(to))
  @skipper.post("/lines/{line}/slips", body.finish())
}

pub fn Trip.shortage(self, line: Int, kg: Int) -> Reply {
  @skipper.put("/lines/{line}/shortage", json.object().int("kg", kg).finish())
}

// Sends an action, such as "confirm", for the entry that a reply shows.
pub fn act(client: TestClient, action: Str, entry: Reply) -> Reply {
  body = if action == "dispute" { `{"reason":"Our log says otherwise."}` } else { "" }
  client.post("/entries/{entry.int_at("id")}/{action}", body)
}

// Returns the `summary` of the skipper's try to withdraw an entry.
pub fn Trip.withdraw(self, entry: Reply) -> Text { summary(act(@skipper, "withdraw", entry)) }

// Has the mill's terminal dispute an entry.
pub fn Trip.disputed(self, entry: Reply) -> Reply { act(@veghel.client, "dispute", entry) }

// Each of `values` is a member of the body, such as `"kg":1`.
pub fn rule(client: TestClient, outcome: Str, entry: Reply, values: [Text] = []) -> Reply {
  members: List<Text> = [`"outcome":` + json.quote(outcome), `"reason":"We read both logs."`]
  client.post("/entries/{entry.int_at("id")}/ruling", "\{{(members + values).join(",")}}")
}

pub fn Trip.time_value(self, field: Str, day_and_time: Str) -> Text {
  "{json.quote(field)}:{json.quote(@time(day_and_time))}"
}

pub fn uphold(entry: Reply, values: [Text] = []) -> Reply {
  rule(association(), "upheld", entry, values)
}

pub fn reject(entry: Reply) -> Reply { rule(association(), "rejected", entry) }

pub fn Trip.confirm_all(self, skips_stoppages: Bool = false) {
  for terminal in [@veghel.client, @lieshout.client] {
    waiting = terminal.get("/entries?status=pending")
    for i in 0..waiting.int_at("items.size") {
      if skips_stoppages and waiting.text_at("items.{i}.kind") == "stoppage" { continue }
      expect terminal.post("/entries/{waiting.int_at("items.{i}.id")}/confirm", "").status() == 200
    }
  }
}

pub fn Trip.statement(self) -> Reply { @skipper.get("/voyages/{@id}/statement") }

pub fn Trip.agreed_cents(self, delivery: Int) -> Int {
  @statement().int_at("deliveries.{delivery}.agreed_cents")
}

// Each delivery's agreed and disputed cents, as the statement shows them.
pub fn Trip.amounts(self) -> List<(Int, Int)> { amounts_in(@statement(), "deliveries") }

pub fn Trip.close(self) -> Reply { @skipper.post("/voyages/{@id}/close", "") }

pub fn Trip.correct(self, body: Str) -> Reply { @skipper.patch("/voyages/{@id}", body) }

pub fn Trip.pay(self, claim_id: Int, cents: Int, reference: Str) -> Reply {
  body = json.object().int("cents", cents).text("reference", reference)
  @skipper.post("/claims/{claim_id}/payments", body.finish())
}

// Returns each delivery's agreed and disputed cents, which its claim and the statement have to
// agree on.
pub fn Trip.claims(self) -> List<(Int, Int)> {
  saved = amounts_in(@skipper.get("/claims?voyage_id={@id}"), "items")
  expect saved == @amounts()
  saved
}

fn amounts_in(reply: Reply, list: Str) -> List<(Int, Int)> {
  List.filled_by(
    reply.int_at("{list}.size"),
    i => (reply.int_at("{list}.{i}.agreed_cents"), reply.int_at("{list}.{i}.disputed_cents")),
  )
}

// A conflict's code, or any other reply's status.
pub fn summary(reply: Reply) -> Text {
  if reply.status() == 409 { reply.text_at("code") } else { "{reply.status()}" }
}

// Sends two requests, and returns their replies. Each call to the database is made to take one step
// of time, and the first request has a lead of so many steps, or lags if that's negative.
pub fn overlap(lead: Int, send: concurrent fn(Int) -> Reply) -> List<Reply> {
  step = 10ms
  set_peer("sql", :slow(step))
  tasks.map_index(2, i => {
    wait(step * max(if i == 0 { -lead } else { lead }, 0))
    send(i)
  })
}

// ## Scenes that several files share

// The mill has signed one slip for all of its wheat.
pub fn Trip.unloaded(self, from: Str = "02 06:00", to: Str = "02 16:00") -> Trip {
  slip = @slip(@wheat, @contract.deliveries[0].lines[0].loaded_kg, from, to)
  expect act(@veghel.client, "confirm", slip).status() == 200
  self
}

pub fn Trip.closed(self) -> Trip {
  expect @close().status() == 200
  self
}

// For `with_all_terms`. The mill's clock starts on Monday at 08:00, and Tuesday is a holiday. It
// finishes on Wednesday at 10:00, after 14 working hours. The brewery has been waiting since Monday
// too, and finishes 6 hours after the mill. So they owe for 8 hours and for 2.
pub fn Trip.unload_slowly(self) {
  expect @notice(@mill, "22 07:00").status() == 201
  expect @notice(@brewery, "22 12:00").status() == 201
  expect @slip(@wheat, 500_000, "22 14:00", "22 18:00").status() == 201
  expect @slip(@rye, 100_000, "24 09:00", "24 10:00").status() == 201
  expect @slip(@barley, 400_000, "24 13:00", "24 16:00").status() == 201
}

// For `pair_with_nights`. The mill gave notice first, but the barge lay a day at the brewery's
// broken crane. This enters and confirms all but that stoppage and the mill's slip.
pub fn Trip.unload_brewery_first(self) {
  _ = @notice(@mill, "02 06:00")
  _ = @notice(@brewery, "02 07:00")
  _ = @slip(@barley, 250_000, "02 07:00", "02 09:00")
  _ = @slip(@barley, 250_000, "03 09:00", "03 11:00")
  @confirm_all()
}

pub fn Trip.broken_crane(self) -> Reply { @stoppage(@brewery, "terminal", "02 09:00", "03 09:00") }
pub fn Trip.unload_mill_last(self) -> Reply { @slip(@wheat, 500_000, "03 12:00", "03 15:00") }

// Closes that voyage once the brewery has given this answer about its crane. Returns the stoppage
// too.
pub fn closed_with_broken_crane(answer: Str) -> (Trip, Reply) {
  trip = new_trip(contracts.pair_with_nights)
  trip.unload_brewery_first()
  _ = trip.unload_mill_last()
  trip.confirm_all()
  crane = act(trip.lieshout.client, answer, trip.broken_crane())
  expect crane.status() == 200
  expect trip.closed().claims()
    == [(6_000, 0), if answer == "confirm" { (72_000, 0) } else { (0, 72_000) }]
  (trip, crane)
}
