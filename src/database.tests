// No route should be able to break these rules, so each is tried with a plain statement.
import error
import keys
import sql
import server/db
import server/scenarios
import server/test_db
import ./helpers { Trip, act, expect_allowed, new_trip, with_server }

with scenarios
with Keys, keys.KeyChecks = helpers.server_keys()

fn failure_of(statement: sql.Statement) -> Text {
  with db.Pool = db.new_pool(), db.Db = test_db.of_scene() {
    var reason = ""
    _ = db.execute(statement) catch error.Error(e) { reason = "{e}" }
    reason
  }
}

fn expect_breaks(rule: Str, statement: sql.Statement) {
  expect failure_of(statement).contains("it broke the rule {rule}")
}

// The mill has confirmed rain, and two disputed stoppages, of which one is blamed on the barge.
fn ready_to_close() -> Trip {
  trip = new_trip()
  trip.unload_slowly()
  _ = trip.stoppage(trip.mill, "rain", "22 08:00", "22 09:00")
  trip.confirm_all()
  for cause in ["terminal", "barge"] {
    from = if cause == "barge" { "22 10:00" } else { "22 09:00" }
    stoppage = trip.stoppage(trip.mill, cause, from, "22 11:00")
    expect act(trip.veghel.client, "dispute", stoppage).status() == 200
  }

  trip
}

test "the database keeps what both sides have agreed" {
  with_server(() => {
    _ = ready_to_close()
    rule = "settled_entry_needs_release"
    expect_breaks(rule, "update entry set status = 'withdrawn' where cause = 'rain'")
    expect_breaks(rule, "update entry set status = 'disputed' where cause = 'rain'")
    expect_breaks("only_withdrawn_entry_is_deleted", "delete from voyage")
    expect_allowed("update entry set is_released = true where cause = 'rain'")
    expect_allowed("update entry set status = 'withdrawn' where cause = 'rain'")
    expect_breaks(rule, "update entry set status = 'confirmed' where cause = 'rain'")
  })
}

// A ruling that's written straight to the stoppage with this cause.
fn ruling_on(cause: Str, status: Str, is_released: Bool = false) -> sql.Statement {
  """
    update entry set status = {status}, is_released = {is_released},
      ruling = jsonb_build_object('outcome', 'upheld')
    where cause = {cause}
    """
}

test "the database takes a ruling only if it settles an open entry, and keeps it" {
  with_server(() => {
    _ = ready_to_close()
    rule = "ruling_settles_an_open_entry"
    expect_breaks(rule, ruling_on("rain", "confirmed"))
    expect_breaks(rule, ruling_on("terminal", "disputed"))
    expect_breaks(rule, ruling_on("terminal", "confirmed", is_released: true))
    expect_allowed(ruling_on("terminal", "confirmed"))
    expect_breaks(
      "ruling_is_final",
      "update entry set ruling = jsonb_build_object('outcome', 'rejected') where cause = 'terminal'",
    )
    expect_breaks("ruling_is_final", "update entry set ruling = null")
  })
}

test "the database lets no ruling widen an entry" {
  with_server(() => {
    trip = new_trip()
    _ = trip.notice(trip.mill, "22 07:00")
    _ = trip.slip(trip.rye, 1_000, "22 08:00", "22 09:00")
    for (kind, field, value) in [
      ("notice", "at", trip.time("22 06:59")),
      ("slip", "at", trip.time("22 09:01")),
      ("slip", "starts_at", trip.time("22 07:59")),
      ("slip", "ends_at", trip.time("22 09:01")),
      ("slip", "kg", "1001"),
    ] {
      failure = failure_of("""
        update entry set status = 'confirmed', ruling = jsonb_build_object({field}::text, {value}::text)
        where kind = {kind}
        """)
      expect failure == "a value is invalid"  // A check constraint isn't named.
    }
  })
}

test "the database has a claim for a delivery exactly if its voyage is closed" {
  with_server(() => {
    trip = ready_to_close()
    expect_breaks("closing_issues_every_claim", "update voyage set closed_at = now()")
    expect_breaks("only_closing_issues_a_claim", "insert into claim values ({trip.mill}, 0, 0)")
    expect trip.close().status() == 200
    expect_breaks("claim_is_never_deleted", "delete from claim")
  })
}

test "the database lets nothing of a closed voyage change but its reference and barge" {
  with_server(() => {
    expect ready_to_close().close().status() == 200
    scenarios.move_clock(1s)
    rule = "closed_voyage_is_only_renamed"
    expect_breaks(rule, "update voyage set closed_at = now()")
    expect_breaks(rule, "update voyage set closed_at = null, barge = 'Hoop'")
    expect_breaks(rule, "update voyage set closed_with_holdups = false")
    expect_breaks(rule, "update voyage set terms = terms - 'night'")
    expect_breaks(rule, "update voyage set loaded_at = now()")
    expect_breaks(rule, "update voyage set skipper_id = 1")
    expect_allowed("update voyage set reference = '27-02', barge = 'Hoop'")
  })
}

test "the database itself won't close a voyage that has cargo aboard" {
  with_server(() => {
    trip = new_trip()
    expect_breaks(
      "closed_cargo_is_accounted_for_as_ruled",
      """
        with issued as (insert into claim select id, 0, 0 from delivery)
        update voyage set closed_at = now()
        """,
    )
    expect not trip.skipper.get("/voyages/{trip.id}").contains("closed_at")
  })
}

test "the database only lets a closed voyage's disputes end" {
  with_server(() => {
    trip = ready_to_close()
    _ = act(trip.veghel.client, "dispute", trip.stoppage(trip.mill, "rain", "22 12:00", "22 13:00"))
    expect_allowed("update entry set is_released = true")
    expect trip.close().status() == 200
    expect_breaks(
      "closed_voyage_gets_no_entry",
      """
        insert into entry (delivery_id, kind, status, cause, starts_at, ends_at, note)
        values ({trip.mill}, 'stoppage', 'confirmed', 'barge', now() - interval '1 hour', now(), '')
        """,
    )

    rule = "closed_voyage_only_ends_disputes"
    expect_breaks(rule, "update entry set status = 'withdrawn' where kind = 'notice'")
    expect_breaks(rule, "update entry set status = 'withdrawn' where cause = 'rain'")
    expect_breaks(rule, "update entry set status = 'withdrawn' where cause = 'barge'")
    expect_breaks(rule, "update entry set status = 'pending' where cause = 'terminal'")
    expect_breaks(
      "closed_voyage_keeps_terminal_stoppages",
      "update entry set status = 'withdrawn' where cause = 'terminal'",
    )
    expect_allowed(
      "update entry set status = 'withdrawn' where cause = 'rain' and status = 'disputed'"
    )
  })
}

test "the database lets an agreed claim rise only by what was disputed" {
  with_server(() => {
    expect ready_to_close().close().status() == 200
    expect_breaks("agreed_claim_never_falls", "update claim set agreed_cents = agreed_cents - 1")
    expect_breaks("whole_claim_never_rises", "update claim set agreed_cents = agreed_cents + 1")
    expect_breaks("whole_claim_never_rises", "update claim set disputed_cents = disputed_cents + 1")
    expect_allowed(
      "update claim set agreed_cents = agreed_cents + disputed_cents, disputed_cents = 0"
    )
  })
}
