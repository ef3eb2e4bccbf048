// A voyage's statement shows where each delivery's cargo is, how its time was counted, and the
// price.
import format
import json { Json }
import server/db { Tx }
import server/http
import server/row_ids { Id }
import server/verbs { Verbs }
import ./access { Deliveries, Lines, Party, Voyages }
import ./ledger { Balance, Ledger, Reckoning }
import ./minutes
import ./pricing { Tally }
import ./proofs/alike
import ./rules
import ./runs { Run }
import ./timesheet { Treatment }
import ./voyages { Delivery, Line }

pub fn add_routes(edit router: http.Router<Text>) {
  router.query("GET /voyages/:id/statement", show_statement)
}

data CargoRow is Json {
  line_id: Id<Lines>,
  goods: Text,
  loaded_kg: Int,
  balance: format.Flat<Balance>,
}

data TimeRow is Json { starts_at: Moment, ends_at: Moment, treatment: Treatment }

data DeliveryStatement is Json {
  delivery_id: Id<Deliveries>,
  receiver: Text,
  terminal_id: Int,
  cargo: List<CargoRow>,
  timesheet: List<TimeRow>,
  minutes: Tally,
  allowed_minutes: Int,
  excess_minutes: Int,
  agreed_cents: Int,
  disputed_cents: Int,
}

data Statement is Json { voyage_id: Id<Voyages>, deliveries: List<DeliveryStatement> }

fn time_row(run: Run) -> TimeRow {
  TimeRow {
    starts_at: minutes.start_of(run.span.from),
    ends_at: minutes.start_of(run.span.to),
    treatment: run.treatment,
  }
}

fn cargo_row(books: Ledger, line: Line) -> CargoRow {
  CargoRow {
    line_id: line.id,
    goods: line.goods,
    loaded_kg: line.loaded_kg,
    balance: format.Flat(books.balance(line)),
  }
}

fn statement_for(books: Ledger, reckoning: Reckoning) -> DeliveryStatement {
  claim every now: Moment {
    every holder in 0..books.deliveries.size {
      if books.is_reckoning_for(reckoning, holder, now)
          and books.has_runs(reckoning.runs, holder, now) {
        shows(books, now, holder, result)
      }
    }
  }

  (delivery, price) = (reckoning.delivery, reckoning.price)
  DeliveryStatement {
    delivery_id: delivery.id,
    receiver: delivery.receiver,
    terminal_id: delivery.terminal_id,
    cargo: books.lines
      .filter(line => line.delivery_id == delivery.id)
      .map(line => cargo_row(books, line)),
    timesheet: reckoning.runs.map(time_row),
    minutes: reckoning.used,
    allowed_minutes: delivery.allowed_minutes,
    excess_minutes: price.excess_minutes,
    agreed_cents: price.agreed_cents,
    disputed_cents: price.disputed_cents,
  }
}

spec fn has_minute(timesheet: [TimeRow], treatment: Treatment, minute: Int) -> Bool {
  any row in timesheet {
    rules.minute_at(row.starts_at) <= minute < rules.minute_at(row.ends_at)
      and row.treatment == treatment
  }
}

spec fn shows(books: Ledger, now: Moment, holder: Int, shown: DeliveryStatement) -> Bool {
  rules.is_owed(books, now, holder, shown.agreed_cents, shown.disputed_cents)
    and shown.delivery_id == books.deliveries[holder].id
    and shown.terminal_id == books.deliveries[holder].terminal_id
    and shown.allowed_minutes == books.deliveries[holder].allowed_minutes
    and shown.excess_minutes == max(shown.minutes.counted - shown.allowed_minutes, 0)
    and (every treatment: Treatment {
      shown.minutes.under(treatment) == rules.minutes_booked(books, now, holder, treatment)
    })
    and every minute: Int {
      every treatment: Treatment {
        has_minute(shown.timesheet, treatment, minute)
          == rules.is_booked(books, now, holder, treatment, minute)
      }
    }
}

fn statement_of(books: Ledger, party: Party, now: Moment) -> Statement {
  // A terminal is shown only its own deliveries.
  claim every shown in result.deliveries {
    party.role != :terminal or shown.terminal_id == party.id
  }

  // The times and amounts are those that the rules give, and no delivery is left out.
  claim every shown in result.deliveries {
    any holder in 0..books.deliveries.size { shows(books, now, holder, shown) }
  }

  claim every holder, delivery in books.deliveries {
    if party.role != :terminal or delivery.terminal_id == party.id {
      any shown in result.deliveries { shows(books, now, holder, shown) }
    }
  }

  visible =
    books.reckon(now).filter(it => access.may_see_delivery_at(party, it.delivery.terminal_id))
  Statement { voyage_id: books.voyage.id, deliveries: visible.map(it => statement_for(books, it)) }
}

fn show_statement(party: Party, edit tx: Tx, id: Id<Voyages>) -> Statement {
  // Once it has the other terminals' rows it never refuses, since a refusal could give them away.
  claim if ledger.load returned _ { succeeds }
  claim if succeeds {
    any statement_of(_, viewer, _) returned statement {
      viewer.id == party.id and viewer.role == party.role and identical(statement, result)
    }
  }

  // It's worked out from the voyage's rows as they were read.
  claim before statement_of(books, _, _) {
    last ledger.load(_, _, id) returned loaded and identical(loaded, books)
  }

  statement_of(ledger.load(edit tx, party, id), party, Clock.now())
}

// ## What a terminal can learn

// `other` has the same cargo for the delivery as `one`, and all of its stoppages at that terminal.
spec fn has_own_rows_of(one: Ledger, other: Ledger, delivery: Delivery) -> Bool {
  one.lines.filter(line => line.delivery_id == delivery.id)
      == other.lines.filter(line => line.delivery_id == delivery.id)
    and (every line in one.lines {
      if line.delivery_id == delivery.id {
        rules.confirmed_kg(one.entries, line) == rules.confirmed_kg(other.entries, line)
          and rules.entered_kg(one.entries, line) == rules.entered_kg(other.entries, line)
      }
    })
    and every entry in one.entries {
      if entry.kind == :stoppage and rules.terminal_of(one, entry) == some(delivery.terminal_id) {
        other.entries.has(entry) and rules.terminal_of(other, entry) == some(delivery.terminal_id)
      }
    }
}

// Two voyages give a delivery the same statement if they agree on the terms and its terminal's own
// rows, on which minutes are its own, and on when the barge was delayed. Whatever else other
// terminals have, such as receivers, goods, weights, stoppages and disputes, makes no difference.
pub proof fn other_terminals_stay_hidden(
  one: Ledger,
  i: Size,
  other: Ledger,
  j: Size,
  now: Moment,
) {
  require i < one.deliveries.size,
    j < other.deliveries.size,
    one.deliveries[i] == other.deliveries[j]
  require one.voyage.terms.value == other.voyage.terms.value
  require has_own_rows_of(one, other, one.deliveries[i]),
    has_own_rows_of(other, one, one.deliveries[i])
  require every minute: Int {
    rules.has_minute(one, now, i, minute) == rules.has_minute(other, now, j, minute)
      and rules.is_barge_delayed(one, minute) == rules.is_barge_delayed(other, minute)
  }

  claim if one.reckon(now) returns ones
      and other.reckon(now) returns others
      and statement_for(one, ones[i]) returns first
      and statement_for(other, others[j]) returns second {
    identical(first, second)
  }

  prove every minute: Int {
    every treatment: Treatment {
      rules.is_booked(one, now, i, treatment, minute)
        == rules.is_booked(other, now, j, treatment, minute)
    }
  } by {
    alike.same_treatment(one, other, one.deliveries[i].terminal_id, minute)
  }

  if one.reckon(now) returns ones and other.reckon(now) returns others {
    alike.same_reckoning(one, i, ones[i], other, j, others[j], now)
  }
}
