// What the association sees across all voyages.
import format
import json { Json }
import sql { Row }
import server/db { Page }
import server/http
import server/verbs { Verbs }
import ./access { Association, Party }
import ./accounts { Paging }
import ./claims
import ./entries { Entry }
import ./rulings

pub fn add_routes(edit router: http.Router<Text>) {
  router.read("GET /reports/terminals", list_terminal_totals)
  router.read("GET /reports/undelivered", list_undelivered)
  router.read("GET /reports/disputes", list_disputes)
}

// Cargo is undelivered until a terminal has confirmed its slip, or it's recorded as a shortage.
data OpenLine is Json, Row {
  line_id: Int,
  voyage_id: Int,
  reference: Text,
  barge: Text,
  loaded_at: Moment,
  terminal_id: Int,
  receiver: Text,
  goods: Text,
  undelivered_kg: Int,
}

// A closed voyage has nothing undelivered, so only the open ones are read.
fn open_lines(party: Party) -> sql.Rows<OpenLine> {
  """
    select cargo_line.id as line_id, delivery.voyage_id, voyage.reference, voyage.barge,
      voyage.loaded_at, delivery.terminal_id, delivery.receiver, cargo_line.goods,
      cargo_line.loaded_kg - cargo_line.shortage_kg - unloaded.kg as undelivered_kg
    from {access.lines(party)}
    join {access.deliveries(party)} on delivery.id = cargo_line.delivery_id
    join {access.voyages(party)} on voyage.id = delivery.voyage_id
    cross join lateral (
      select coalesce(sum(coalesce((entry.ruling->>'kg')::bigint, entry.kg)), 0)::bigint as kg
      from {access.entries(party)}
      where entry.line_id = cargo_line.id and entry.status = 'confirmed') unloaded
    where voyage.closed_at is null
    """
}

data Filter is http.Query { terminal_id: Int? = none }

fn list_undelivered(association: Association, filter: Filter, paging: Paging) -> Page<OpenLine> {
  var rows = open_lines(association.party).where("undelivered_kg > 0")
  if filter.terminal_id is some(id) { rows = rows.where("terminal_id = {id}") }
  db.page<OpenLine>(rows, "line_id", paging.page())
}

// An entry that's open to a ruling.
data Dispute is Json, Row {
  entry: format.Flat<Entry>,
  voyage_id: Int,
  reference: Text,
  barge: Text,
  terminal_id: Int,
  receiver: Text,
}

fn disputes(party: Party) -> sql.Rows<Dispute> {
  """
    select entry.*, delivery.voyage_id, voyage.reference, voyage.barge, delivery.terminal_id,
      delivery.receiver
    from {rulings.open_entries(party, Clock.now())}
    join {access.deliveries(party)} on delivery.id = entry.delivery_id
    join {access.voyages(party)} on voyage.id = delivery.voyage_id
    """
}

fn list_disputes(association: Association, filter: Filter, paging: Paging) -> Page<Dispute> {
  var rows = disputes(association.party)
  if filter.terminal_id is some(id) { rows = rows.where("terminal_id = {id}") }
  db.page<Dispute>(rows, "id", paging.page())
}

data TerminalTotals is Json, Row {
  terminal_id: Int,
  name: Text,
  undelivered_kg: Int,
  shortage_kg: Int,
  unpaid_claims: Int,
  unpaid_cents: Int,
  disputed_cents: Int,
  awaiting_ruling: Int,
}

fn list_terminal_totals(association: Association, paging: Paging) -> Page<TerminalTotals> {
  party = association.party
  rows: sql.Rows<TerminalTotals> = """
    select terminal.id as terminal_id, terminal.name, cargo.undelivered_kg, short.shortage_kg,
      owed.unpaid_claims, owed.unpaid_cents, owed.disputed_cents, undecided.awaiting_ruling
    from {access.terminals()} terminal
    cross join lateral (
      select coalesce(sum(line.undelivered_kg), 0)::bigint as undelivered_kg
      from {open_lines(party)} line where line.terminal_id = terminal.id) cargo
    cross join lateral (
      select coalesce(sum(cargo_line.shortage_kg), 0)::bigint as shortage_kg
      from {access.lines(party)}
      join {access.deliveries(party)} on delivery.id = cargo_line.delivery_id
      where delivery.terminal_id = terminal.id and cargo_line.shortage_kg > 0) short
    cross join lateral (
      select count(*) filter (where due.unpaid_cents > 0) as unpaid_claims,
        coalesce(sum(due.unpaid_cents), 0)::bigint as unpaid_cents,
        coalesce(sum(due.disputed_cents), 0)::bigint as disputed_cents
      from {claims.seen_by(party)} due where due.terminal_id = terminal.id) owed
    cross join lateral (
      select count(*) as awaiting_ruling
      from {disputes(party)} dispute where dispute.terminal_id = terminal.id) undecided
    """

  db.page<TerminalTotals>(rows, "terminal_id", paging.page())
}
