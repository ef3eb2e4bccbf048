// A voyage and its contract. A delivery is the cargo for one receiver at one terminal.
import error
import json { Json }
import sql { Row }
import time { Date }
import server/db { Page, Tx }
import server/http { Created }
import server/row
import server/row_ids { Id }
import server/verbs { Verbs }
import ./access { Deliveries, Lines, Party, Skipper, TerminalName, Voyages }
import ./accounts { Name, Paging }
import ./calendar { Night, Weekday }
import ./minutes { WholeMinute }
import ./pricing { HourlyRate }

pub fn add_routes(edit router: http.Router<Text>) {
  router.read("GET /voyages", list_voyages)
  router.query("GET /voyages/:id", show_voyage)
  router.with(
    http.Options { max_body: 2 << 20 },
    group => group.change("POST /voyages", add_voyage),
  )
}

pub type Kilograms = Int where 1 <= it <= 100_000_000
pub type Shortage = Int where 0 <= it <= 100_000_000
pub type Hours = Int where 0 <= it <= 10_000
pub type RestDays = List<Weekday> where it.size <= 7
pub type Holidays = List<Date> where it.size <= 400

// The contract's rules for counting time, and its price.
pub data Terms {
  allowed_hours: Hours,
  hourly_rate_cents: HourlyRate,
  notice_hours: Hours = 0,  // from an arrival notice until its clock starts
  night: Night? = none,
  rest_days: RestDays = [],
  holidays: Holidays = [],
  rain_counts: Bool,
}

pub Terms is Json { is_saved = true }

pub data Voyage is Row {
  id: Id<Voyages>,
  skipper_id: Int,
  reference: Text,
  barge: Text,
  loaded_at: Moment,
  terms: json.AsText<Terms>,
  closed_at: Moment?,
  closed_with_holdups: Bool = false,
}

pub Voyage is Json { skip closed_with_holdups }
pub Voyage is row_ids.Searchable { skip closed_with_holdups }

// A voyage that was closed before a terminal's stoppage could move a minute keeps its statement.
pub fn Voyage.has_holdups(self) -> Bool { @closed_at is none or @closed_with_holdups }

pub data Delivery is Json, Row {
  id: Id<Deliveries>,
  voyage_id: Id<Voyages>,
  terminal_id: Int,
  receiver: Text,
  allowed_minutes: Size,
}

pub data Line is Json, Row {
  id: Id<Lines>,
  delivery_id: Id<Deliveries>,
  goods: Text,
  loaded_kg: Kilograms,
  shortage_kg: Shortage,
  shortage_note: Text,
}

pub fn find(edit tx: Tx, party: Party, id: Id<Voyages>) -> Voyage {
  error.found(tx.find<Voyage>(access.voyages(party), id))
}

pub fn Voyage.check_is_open(self) {
  if @closed_at is not none {
    fail error.conflict("The voyage is closed.", code: "voyage_closed")
  }
}

pub fn find_by_delivery(edit tx: Tx, party: Party, id: Id<Deliveries>) -> Voyage {
  delivery = error.found(tx.find<Delivery>(access.deliveries(party), id))
  find(edit tx, party, delivery.voyage_id)
}

pub fn find_line(edit tx: Tx, party: Party, id: Id<Lines>) -> Line {
  error.found(tx.find<Line>(access.lines(party), id))
}

fn list_voyages(party: Party, paging: Paging) -> Page<Voyage> {
  db.page<Voyage>(access.voyages(party), "id desc", paging.page())
}

data Contract is Json { voyage: Voyage, deliveries: List<Delivery>, lines: List<Line> }

fn show_voyage(party: Party, edit tx: Tx, id: Id<Voyages>) -> Contract {
  voyage = find(edit tx, party, id)
  deliveries =
    tx.all<Delivery>("select * from {access.deliveries(party)} where voyage_id = {id} order by id")
  lines = tx.all<Line>("""
    select * from {access.lines(party)}
    where delivery_id = any({deliveries.map(delivery => delivery.id)}) order by id
    """)

  Contract { voyage, deliveries, lines }
}

// ## Entering a contract

data NewLine is Json { goods: Name, loaded_kg: Kilograms }
type NewLines = List<NewLine> where 1 <= it.size <= 20

data NewDelivery is Json { receiver: Name, terminal_id: Int, lines: NewLines }
type NewDeliveries = List<NewDelivery> where 1 <= it.size <= 50

data NewVoyage is Json {
  reference: Name,
  barge: Name,
  loaded_at: WholeMinute,
  terms: Terms,
  deliveries: NewDeliveries,
}

data LineRow is Row { delivery_id: Id<Deliveries>, goods: Text, loaded_kg: Int }

// This bounds the time that a statement has to count, and catches a mistyped century.
const oldest_loading = 24h * (5 * 366)

pub fn reference_is_taken() -> error.Error {
  error.conflict("You have a voyage with that reference.", code: "duplicate")
}

fn add_voyage(skipper: Skipper, edit tx: Tx, new: NewVoyage) -> Created<Contract> {
  (party, now) = (skipper.party, Clock.now())
  if not now - oldest_loading <= new.loaded_at <= now {
    fail error.bad_request(
      "The cargo must have been loaded in the last five years.",
      code: "bad_time",
    )
  }

  terminal_ids = new.deliveries.map(delivery => delivery.terminal_id)
  known = tx.all<Int>("select id from {access.terminals()} known where id = any({terminal_ids})")
  if not terminal_ids.all(id => known.has(id)) {
    fail error.bad_request("A delivery's terminal_id isn't a terminal's.", code: "unknown_terminal")
  }

  voyage_id = tx.execute_one<Id<Voyages>>("""
    insert into {access.voyages(party)} (skipper_id, reference, barge, loaded_at, terms)
    values ({party.id}, {new.reference}, {new.barge}, {new.loaded_at}, {json.AsText(new.terms)})
    on conflict (skipper_id, reference) do nothing returning id
    """)
    else fail reference_is_taken()

  weights: List<Size> = new.deliveries.map(delivery => delivery.lines.sum(line => line.loaded_kg))
  shares = pricing.share_by_weight(new.terms.allowed_hours * 60, weights)
  var lines = List<LineRow>()
  for i, delivery in new.deliveries {
    delivery_id = row.required(tx.execute_one<Id<Deliveries>>("""
      insert into {access.deliveries(party)} (voyage_id, terminal_id, receiver, allowed_minutes)
      values ({voyage_id}, {delivery.terminal_id}, {delivery.receiver}, {shares[i]}) returning id
      """))

    for line in delivery.lines {
      lines.push(LineRow { delivery_id, goods: line.goods, loaded_kg: line.loaded_kg })
    }
  }

  _ = tx.insert_all(access.lines(party), lines)
  Created(show_voyage(party, edit tx, voyage_id))
}
