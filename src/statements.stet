// A voyage's statement shows where each delivery's cargo is, how its time was counted, and the
// price.
import format
import json { Json }
import server/db { Tx }
import server/http
import server/row_ids { Id }
import server/verbs { Verbs }
import ./access { Deliveries, Lines, Party, Voyages }
import ./ledger { Balance, Ledger, Reckoning }
import ./minutes
import ./pricing { Tally }
import ./runs { Run }
import ./timesheet { Treatment }

pub fn add_routes(edit router: http.Router<Text>) {
  router.query("GET /voyages/:id/statement", show_statement)
}

data CargoRow is Json {
  line_id: Id<Lines>,
  goods: Text,
  loaded_kg: Int,
  balance: format.Flat<Balance>,
}

data TimeRow is Json { starts_at: Moment, ends_at: Moment, treatment: Treatment }

data DeliveryStatement is Json {
  delivery_id: Id<Deliveries>,
  receiver: Text,
  terminal_id: Int,
  cargo: List<CargoRow>,
  timesheet: List<TimeRow>,
  minutes: Tally,
  allowed_minutes: Int,
  excess_minutes: Int,
  agreed_cents: Int,
  disputed_cents: Int,
}

data Statement is Json { voyage_id: Id<Voyages>, deliveries: List<DeliveryStatement> }

fn time_row(run: Run) -> TimeRow {
  TimeRow {
    starts_at: minutes.start_of(run.span.from),
    ends_at: minutes.start_of(run.span.to),
    treatment: run.treatment,
  }
}

fn statement_for(books: Ledger, reckoning: Reckoning) -> DeliveryStatement {
  (delivery, price) = (reckoning.delivery, reckoning.price)
  DeliveryStatement {
    delivery_id: delivery.id,
    receiver: delivery.receiver,
    terminal_id: delivery.terminal_id,
    cargo: books.lines.filter(line => line.delivery_id == delivery.id).map(line => CargoRow {
      line_id: line.id,
      goods: line.goods,
      loaded_kg: line.loaded_kg,
      balance: format.Flat(books.balance(line)),
    }),
    timesheet: reckoning.runs.map(time_row),
    minutes: reckoning.used,
    allowed_minutes: delivery.allowed_minutes,
    excess_minutes: price.excess_minutes,
    agreed_cents: price.agreed_cents,
    disputed_cents: price.disputed_cents,
  }
}

fn show_statement(party: Party, edit tx: Tx, id: Id<Voyages>) -> Statement {
  books = ledger.load(edit tx, party, id)
  visible = books.reckon(Clock.now())
    .filter(it => access.may_see_delivery_at(party, it.delivery.terminal_id))
  Statement { voyage_id: id, deliveries: visible.map(reckoning => statement_for(books, reckoning)) }
}
