// What an older build wrote still gives the same answers.
import json
import keys
import sql
import server/db { Schema }
import server/scenarios
import server/test_db
import ./contracts { pair_with_nights, plain, with_nights }
import ./database { Migrations }
import ./helpers { Trip, expect_allowed, new_trip, with_server }
import ./main

with scenarios
with Keys, keys.KeyChecks = helpers.server_keys()

// How many migrations an older build had run. A scene starts from those, and the server runs the
// rest. Steps are only added at the end, so these counts don't change.
const steps_up_to_accounts = 3   // The last of them is create_account.
const steps_before_holdups = 23  // The next is add_closed_with_holdups.

test "an upgrade ends a token that was stored for the admin, and no other" {
  old_accounts: Sql = """
    update account set token_hash = 'a';
    insert into account (name, role, token_hash) values ('clerk', 'association', 'b')
    """

  test_db.run(main.main, Migrations.steps[..steps_up_to_accounts], inserts: [old_accounts], () => {
    expect test_db.rows("select name from account where token_hash is not null") == [["clerk"]]
  })
}

// ## Rows from before there were holdups

// On each voyage the barge lay a day at the brewery's broken crane. The first was closed with that
// confirmed, and the second with it disputed. The third is still open.
const old_rows: Sql = """
  insert into account (name, role) values ('ann', 'skipper'), ('A', 'terminal'), ('B', 'terminal');
  insert into voyage (skipper_id, reference, barge, loaded_at, terms)
    select 2, '26-0' || n, 'Vertrouwen', '2026-11-01 08:00Z',
      jsonb_build_object('allowed_hours', 8, 'hourly_rate_cents', 6000, 'rain_counts', false,
        'night', jsonb_build_object('from', '18:00', 'to', '06:00'))
    from generate_series(1, 3) n;
  insert into delivery (id, voyage_id, terminal_id, receiver, allowed_minutes)
    select 10 * id + terminal, id, terminal, 'r', 240 from voyage, generate_series(3, 4) terminal;
  insert into cargo_line (id, delivery_id, goods, loaded_kg) select id, id, 'g', 500000 from delivery;
  insert into entry (delivery_id, kind, status, starts_at, ends_at, cause, line_id, slip_number, kg, note)
    select id, kind, case when id = 24 and kind = 'stoppage' then 'disputed' else 'confirmed' end,
      ('2026-11-' || starts || '+01')::timestamptz, ('2026-11-' || ends || '+01')::timestamptz, cause,
      case when kind = 'slip' then id end, case when kind = 'slip' then starts end, kg, ''
    from delivery join (values
      (3, 'notice', '02 06:00', '02 06:00', null, null),
      (3, 'slip', '03 12:00', '03 15:00', null, 500000),
      (4, 'notice', '02 07:00', '02 07:00', null, null),
      (4, 'slip', '02 07:00', '02 09:00', null, 250000),
      (4, 'slip', '03 09:00', '03 11:00', null, 250000),
      (4, 'stoppage', '02 09:00', '03 09:00', 'terminal', null)
    ) given (terminal, kind, starts, ends, cause, kg) on terminal = terminal_id;
  with issued as (
    insert into claim select id, case when terminal_id = 3 then 78000 else 0 end, 0
    from delivery where voyage_id < 3)
  update voyage set closed_at = now() where id < 3
  """

fn with_old_rows(scene: fn()) {
  test_db.run(main.main, Migrations.steps[..steps_before_holdups], inserts: [old_rows], scene)
}

fn old_trip(id: Int) -> Trip {
  (mill, brewery) = (10 * id + 3, 10 * id + 4)
  Trip {
    id,
    contract: pair_with_nights,
    skipper: helpers.sign_in("ann", 2).client,
    veghel: helpers.sign_in("A", 3),
    lieshout: helpers.sign_in("B", 4),
    mill,
    brewery,
    wheat: mill,
    rye: helpers.no_such_id,
    barley: brewery,
  }
}

test "a voyage that was closed before there were holdups keeps its statement and its claims" {
  answer = each("confirm", "concede")
  with_old_rows(() => {
    expect old_trip(1).claims() == [(78_000, 0), (0, 0)]

    trip = old_trip(2)
    expect trip.claims() == [(78_000, 0), (0, 0)]
    party = if answer == "confirm" { trip.lieshout.client } else { trip.skipper }
    crane = party.get("/entries?status=disputed").int_at("items.0.id")
    expect party.post("/entries/{crane}/{answer}", "").status() == 200
    expect trip.claims() == [(78_000, 0), (0, 0)]
    expect not trip.skipper.get("/voyages").contains("holdups")
  })
}

test "a ruling on a voyage that was closed before there were holdups goes by its old rule" {
  with_old_rows(() => {
    trip = old_trip(2)
    crane = trip.skipper.get("/entries?status=disputed").int_at("items.0.id")
    body = `{"outcome":"upheld","reason":"The crane was broken."}`
    expect helpers.association().post("/entries/{crane}/ruling", body).status() == 200
    expect trip.claims() == [(78_000, 0), (0, 0)]
  })
}

test "a voyage that was still open has holdups, and is compared with those that were closed" {
  with_old_rows(() => {
    trip = old_trip(3)
    expect trip.statement().int_at("deliveries.1.agreed_cents") == 72_000
    expect trip.close().text_at("error").starts_with("Voyage 26-01 ")
  })
}

// The two closed voyages share their time, as they could before closing compared them.
test "a voyage that an older build closed can be corrected, and keeps its old rule" {
  with_old_rows(() => {
    trip = old_trip(1)
    shown = trip.statement().body
    for body in [
      `{"reference": "26-01", "barge": "Vertrouwen"}`,
      `{"reference": "26-10"}`,
      `{"barge": "VERTROUWEN "}`,
      `{"barge": "Hoop"}`,
    ] {
      expect trip.correct(body).status() == 200
      expect trip.statement().body == shown
      expect trip.claims() == [(78_000, 0), (0, 0)]
    }
  })
}

// ## Rows that can no longer be entered

test "two look-alike voyages that were closed with the same time keep it, and can be corrected" {
  with_server(() => {
    first = new_trip(plain.named("26-01", "'t Hof")).unloaded()
    trips = [first, first.again(plain.named("26-02", "Hoop")).unloaded()]
    for trip in trips { expect trip.close().status() == 200 }
    expect_allowed("update voyage set barge = {"\u{2019}t Hof"} where barge = 'Hoop'")

    for trip in trips {
      expect trip.correct(json.object().text("reference", "27-{trip.id}").finish()).status() == 200
      expect trip.correct(`{"barge": "'t Hof"}`).status() == 200
      expect trip.claims() == [(60_000, 0)]
    }
  })
}

test "time stays in dispute until each stoppage over it is settled, and payments stay" {
  with_server(() => {
    trip = new_trip(with_nights).unloaded()
    first = trip.disputed(trip.stoppage(trip.mill, "terminal", "02 08:00", "02 12:00"))
    second = trip.disputed(trip.stoppage(trip.mill, "terminal", "02 12:00", "02 14:00"))
    expect_allowed(
      "update entry set starts_at = '2026-11-02 10:00+01' where id = {second.int_at("id")}"
    )
    expect trip.close().status() == 200
    expect trip.claims() == [(18_000, 36_000)]
    expect trip.pay(trip.mill, 18_000, "bank").status() == 201

    expect helpers.uphold(first).status() == 200
    expect trip.claims() == [(30_000, 24_000)]
    expect trip.skipper.get("/claims").int_at("items.0.unpaid_cents") == 12_000
    expect helpers.reject(second).status() == 200
    expect trip.claims() == [(30_000, 0)]
    expect trip.skipper.get("/claims").int_at("items.0.unpaid_cents") == 12_000
  })
}
