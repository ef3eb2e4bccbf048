// No route should be able to break these rules, so each is tried with a plain statement.
import error
import json
import keys
import sql
import server/db
import server/scenarios
import server/test_db
import ./contracts { pair_with_nights, plain, with_nights }
import ./helpers { Trip, act, new_trip, with_server }
import ./main

with scenarios
with Keys, keys.KeyChecks = helpers.server_keys()

fn expect_allowed(statement: sql.Statement) {
  with db.Pool = db.new_pool(), db.Db = test_db.of_scene() { expect db.execute(statement) > 0 }
}

fn failure_of(statement: sql.Statement) -> Text {
  with db.Pool = db.new_pool(), db.Db = test_db.of_scene() {
    var reason = ""
    _ = db.execute(statement) catch error.Error(e) { reason = "{e}" }
    reason
  }
}

fn expect_breaks(rule: Str, statement: sql.Statement) {
  expect failure_of(statement).contains("it broke the rule {rule}")
}

// The mill has confirmed rain, and two disputed stoppages, of which one is blamed on the barge.
fn ready_to_close() -> Trip {
  trip = new_trip()
  trip.unload_slowly()
  _ = trip.stoppage(trip.mill, "rain", "22 08:00", "22 09:00")
  trip.confirm_all()
  for cause in ["terminal", "barge"] {
    from = if cause == "barge" { "22 10:00" } else { "22 09:00" }
    stoppage = trip.stoppage(trip.mill, cause, from, "22 11:00")
    expect act(trip.veghel.client, "dispute", stoppage).status() == 200
  }

  trip
}

test "the database keeps what both sides have agreed" {
  with_server(() => {
    _ = ready_to_close()
    rule = "settled_entry_needs_release"
    expect_breaks(rule, "update entry set status = 'withdrawn' where cause = 'rain'")
    expect_breaks(rule, "update entry set status = 'disputed' where cause = 'rain'")
    expect_breaks("only_withdrawn_entry_is_deleted", "delete from voyage")
    expect_allowed("update entry set is_released = true where cause = 'rain'")
    expect_allowed("update entry set status = 'withdrawn' where cause = 'rain'")
    expect_breaks(rule, "update entry set status = 'confirmed' where cause = 'rain'")
  })
}

// A ruling that's written straight to the stoppage with this cause.
fn ruling_on(cause: Str, status: Str, is_released: Bool = false) -> sql.Statement {
  """
    update entry set status = {status}, is_released = {is_released},
      ruling = jsonb_build_object('outcome', 'upheld')
    where cause = {cause}
    """
}

test "the database takes a ruling only if it settles an open entry, and keeps it" {
  with_server(() => {
    _ = ready_to_close()
    rule = "ruling_settles_an_open_entry"
    expect_breaks(rule, ruling_on("rain", "confirmed"))
    expect_breaks(rule, ruling_on("terminal", "disputed"))
    expect_breaks(rule, ruling_on("terminal", "confirmed", is_released: true))
    expect_allowed(ruling_on("terminal", "confirmed"))
    expect_breaks(
      "ruling_is_final",
      "update entry set ruling = jsonb_build_object('outcome', 'rejected') where cause = 'terminal'",
    )
    expect_breaks("ruling_is_final", "update entry set ruling = null")
  })
}

test "the database lets no ruling widen an entry" {
  with_server(() => {
    trip = new_trip()
    _ = trip.notice(trip.mill, "22 07:00")
    _ = trip.slip(trip.rye, 1_000, "22 08:00", "22 09:00")
    for (kind, field, value) in [
      ("notice", "at", trip.time("22 06:59")),
      ("slip", "at", trip.time("22 09:01")),
      ("slip", "starts_at", trip.time("22 07:59")),
      ("slip", "ends_at", trip.time("22 09:01")),
      ("slip", "kg", "1001"),
    ] {
      failure = failure_of("""
        update entry set status = 'confirmed', ruling = jsonb_build_object({field}::text, {value}::text)
        where kind = {kind}
        """)
      expect failure == "a value is invalid"  // A check constraint isn't named.
    }
  })
}

test "the database has a claim for a delivery exactly if its voyage is closed" {
  with_server(() => {
    trip = ready_to_close()
    expect_breaks("closing_issues_every_claim", "update voyage set closed_at = now()")
    expect_breaks("only_closing_issues_a_claim", "insert into claim values ({trip.mill}, 0, 0)")
    expect trip.close().status() == 200
    expect_breaks("claim_is_never_deleted", "delete from claim")
  })
}

test "the database lets nothing of a closed voyage change but its reference and barge" {
  with_server(() => {
    expect ready_to_close().close().status() == 200
    scenarios.move_clock(1s)
    rule = "closed_voyage_is_only_renamed"
    expect_breaks(rule, "update voyage set closed_at = now()")
    expect_breaks(rule, "update voyage set closed_at = null, barge = 'Hoop'")
    expect_breaks(rule, "update voyage set closed_with_holdups = false")
    expect_breaks(rule, "update voyage set terms = terms - 'night'")
    expect_breaks(rule, "update voyage set loaded_at = now()")
    expect_breaks(rule, "update voyage set skipper_id = 1")
    expect_allowed("update voyage set reference = '27-02', barge = 'Hoop'")
  })
}

test "the database itself won't close a voyage that has cargo aboard" {
  with_server(() => {
    trip = new_trip()
    expect_breaks(
      "closed_cargo_is_accounted_for_as_ruled",
      """
        with issued as (insert into claim select id, 0, 0 from delivery)
        update voyage set closed_at = now()
        """,
    )
    expect not trip.skipper.get("/voyages/{trip.id}").contains("closed_at")
  })
}

test "the database only lets a closed voyage's disputes end" {
  with_server(() => {
    trip = ready_to_close()
    _ = act(trip.veghel.client, "dispute", trip.stoppage(trip.mill, "rain", "22 12:00", "22 13:00"))
    expect_allowed("update entry set is_released = true")
    expect trip.close().status() == 200
    expect_breaks(
      "closed_voyage_gets_no_entry",
      """
        insert into entry (delivery_id, kind, status, cause, starts_at, ends_at, note)
        values ({trip.mill}, 'stoppage', 'confirmed', 'barge', now() - interval '1 hour', now(), '')
        """,
    )

    rule = "closed_voyage_only_ends_disputes"
    expect_breaks(rule, "update entry set status = 'withdrawn' where kind = 'notice'")
    expect_breaks(rule, "update entry set status = 'withdrawn' where cause = 'rain'")
    expect_breaks(rule, "update entry set status = 'withdrawn' where cause = 'barge'")
    expect_breaks(rule, "update entry set status = 'pending' where cause = 'terminal'")
    expect_breaks(
      "closed_voyage_keeps_terminal_stoppages",
      "update entry set status = 'withdrawn' where cause = 'terminal'",
    )
    expect_allowed(
      "update entry set status = 'withdrawn' where cause = 'rain' and status = 'disputed'"
    )
  })
}

test "the database lets an agreed claim rise only by what was disputed" {
  with_server(() => {
    expect ready_to_close().close().status() == 200
    expect_breaks("agreed_claim_never_falls", "update claim set agreed_cents = agreed_cents - 1")
    expect_breaks("whole_claim_never_rises", "update claim set agreed_cents = agreed_cents + 1")
    expect_breaks("whole_claim_never_rises", "update claim set disputed_cents = disputed_cents + 1")
    expect_allowed(
      "update claim set agreed_cents = agreed_cents + disputed_cents, disputed_cents = 0"
    )
  })
}

// ## Rows from before there were holdups

// On each voyage the barge lay a day at the brewery's broken crane. The first was closed with that
// confirmed, and the second with it disputed. The third is still open.
const old_rows: Sql = """
  insert into account (name, role) values ('ann', 'skipper'), ('A', 'terminal'), ('B', 'terminal');
  insert into voyage (skipper_id, reference, barge, loaded_at, terms)
    select 2, '26-0' || n, 'Vertrouwen', '2026-11-01 08:00Z',
      jsonb_build_object('allowed_hours', 8, 'hourly_rate_cents', 6000, 'rain_counts', false,
        'night', jsonb_build_object('from', '18:00', 'to', '06:00'))
    from generate_series(1, 3) n;
  insert into delivery (id, voyage_id, terminal_id, receiver, allowed_minutes)
    select 10 * id + terminal, id, terminal, 'r', 240 from voyage, generate_series(3, 4) terminal;
  insert into cargo_line (id, delivery_id, goods, loaded_kg) select id, id, 'g', 500000 from delivery;
  insert into entry (delivery_id, kind, status, starts_at, ends_at, cause, line_id, slip_number, kg, note)
    select id, kind, case when id = 24 and kind = 'stoppage' then 'disputed' else 'confirmed' end,
      ('2026-11-' || starts || '+01')::timestamptz, ('2026-11-' || ends || '+01')::timestamptz, cause,
      case when kind = 'slip' then id end, case when kind = 'slip' then starts end, kg, ''
    from delivery join (values
      (3, 'notice', '02 06:00', '02 06:00', null, null),
      (3, 'slip', '03 12:00', '03 15:00', null, 500000),
      (4, 'notice', '02 07:00', '02 07:00', null, null),
      (4, 'slip', '02 07:00', '02 09:00', null, 250000),
      (4, 'slip', '03 09:00', '03 11:00', null, 250000),
      (4, 'stoppage', '02 09:00', '03 09:00', 'terminal', null)
    ) given (terminal, kind, starts, ends, cause, kg) on terminal = terminal_id;
  with issued as (
    insert into claim select id, case when terminal_id = 3 then 78000 else 0 end, 0
    from delivery where voyage_id < 3)
  update voyage set closed_at = now() where id < 3
  """

fn with_old_rows(scene: fn()) {
  test_db.run(main.main, Migrations.steps[..23], inserts: [old_rows], scene)
}

fn old_trip(id: Int) -> Trip {
  (mill, brewery) = (10 * id + 3, 10 * id + 4)
  Trip {
    id,
    contract: pair_with_nights,
    skipper: helpers.sign_in("ann", 2).client,
    veghel: helpers.sign_in("A", 3),
    lieshout: helpers.sign_in("B", 4),
    mill,
    brewery,
    wheat: mill,
    rye: helpers.no_such_id,
    barley: brewery,
  }
}

test "a voyage that was closed before there were holdups keeps its statement and its claims" {
  answer = each("confirm", "concede")
  with_old_rows(() => {
    expect old_trip(1).claims() == [(78_000, 0), (0, 0)]

    trip = old_trip(2)
    expect trip.claims() == [(78_000, 0), (0, 0)]
    party = if answer == "confirm" { trip.lieshout.client } else { trip.skipper }
    crane = party.get("/entries?status=disputed").int_at("items.0.id")
    expect party.post("/entries/{crane}/{answer}", "").status() == 200
    expect trip.claims() == [(78_000, 0), (0, 0)]
    expect not trip.skipper.get("/voyages").contains("holdups")
  })
}

test "a ruling on a voyage that was closed before there were holdups goes by its old rule" {
  with_old_rows(() => {
    trip = old_trip(2)
    crane = trip.skipper.get("/entries?status=disputed").int_at("items.0.id")
    body = `{"outcome":"upheld","reason":"The crane was broken."}`
    expect helpers.association().post("/entries/{crane}/ruling", body).status() == 200
    expect trip.claims() == [(78_000, 0), (0, 0)]
  })
}

test "a voyage that was still open has holdups, and is compared with those that were closed" {
  with_old_rows(() => {
    trip = old_trip(3)
    expect trip.statement().int_at("deliveries.1.agreed_cents") == 72_000
    expect trip.close().text_at("error").starts_with("Voyage 26-01 ")
  })
}

// The two closed voyages share their time, as they could before closing compared them.
test "a voyage that an older build closed can be corrected, and keeps its old rule" {
  with_old_rows(() => {
    trip = old_trip(1)
    shown = trip.statement().body
    for body in [
      `{"reference": "26-01", "barge": "Vertrouwen"}`,
      `{"reference": "26-10"}`,
      `{"barge": "VERTROUWEN "}`,
      `{"barge": "Hoop"}`,
    ] {
      expect trip.correct(body).status() == 200
      expect trip.statement().body == shown
      expect trip.claims() == [(78_000, 0), (0, 0)]
    }
  })
}

// ## Rows that can no longer be entered

test "two look-alike voyages that were closed with the same time keep it, and can be corrected" {
  with_server(() => {
    first = new_trip(plain.named("26-01", "'t Hof")).unloaded()
    trips = [first, first.again(plain.named("26-02", "Hoop")).unloaded()]
    for trip in trips { expect trip.close().status() == 200 }
    expect_allowed("update voyage set barge = {"\u{2019}t Hof"} where barge = 'Hoop'")

    for trip in trips {
      expect trip.correct(json.object().text("reference", "27-{trip.id}").finish()).status() == 200
      expect trip.correct(`{"barge": "'t Hof"}`).status() == 200
      expect trip.claims() == [(60_000, 0)]
    }
  })
}

test "time stays in dispute until each stoppage over it is settled, and payments stay" {
  with_server(() => {
    trip = new_trip(with_nights).unloaded()
    first = trip.disputed(trip.stoppage(trip.mill, "terminal", "02 08:00", "02 12:00"))
    second = trip.disputed(trip.stoppage(trip.mill, "terminal", "02 12:00", "02 14:00"))
    expect_allowed(
      "update entry set starts_at = '2026-11-02 10:00+01' where id = {second.int_at("id")}"
    )
    expect trip.close().status() == 200
    expect trip.claims() == [(18_000, 36_000)]
    expect trip.pay(trip.mill, 18_000, "bank").status() == 201

    expect helpers.uphold(first).status() == 200
    expect trip.claims() == [(30_000, 24_000)]
    expect trip.skipper.get("/claims").int_at("items.0.unpaid_cents") == 12_000
    expect helpers.reject(second).status() == 200
    expect trip.claims() == [(30_000, 0)]
    expect trip.skipper.get("/claims").int_at("items.0.unpaid_cents") == 12_000
  })
}
