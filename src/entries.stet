// What the skipper enters during a voyage, for a terminal to confirm or dispute.
import error
import json { Json }
import sql { Row }
import server/db { Page, Tx }
import server/http { Created }
import server/row
import server/row_ids { Id }
import server/verbs { Verbs }
import ./access { Deliveries, Entries, Lines, Party, Skipper, Voyages }
import ./accounts { Name, Paging }
import ./minutes { WholeMinute }
import ./timesheet { Cause }
import ./voyages { Kilograms, Line, Shortage }

pub fn add_routes(edit router: http.Router<Text>) {
  router.read("GET /entries", list_entries)
  router.change("POST /deliveries/:id/notices", add_notice)
  router.change("POST /deliveries/:id/stoppages", add_stoppage)
  router.change("POST /lines/:id/slips", add_slip)
  router.change("PUT /lines/:id/shortage", set_shortage)
}

pub type Kind = notice | stoppage | slip
pub Kind is Json
pub Kind is Row

pub type Status = pending | confirmed | disputed | conceded | withdrawn
pub Status is Json
pub Status is Row

pub type Note = Text where it.char_count() <= 500

// What the skipper says happened. A notice ends when it starts. Only a stoppage has a cause, and
// only a slip has the fields after that.
data Event {
  kind: Kind,
  starts_at: Moment,
  ends_at: Moment,
  cause: Cause? = none,
  line_id: Id<Lines>? = none,
  slip_number: Text? = none,
  kg: Kilograms? = none,
}

pub type Outcome = upheld | rejected
pub Outcome is Json

// What the association decided about an entry. Any values that it gave narrow the entry.
pub data Ruling {
  outcome: Outcome,
  reason: Text,
  at: Moment? = none,
  starts_at: Moment? = none,
  ends_at: Moment? = none,
  kg: Kilograms? = none,
  ruled_by: Int,
  ruled_at: Moment,
}

pub Ruling is Json { is_saved = true }

pub data Entry is Json, Row {
  id: Id<Entries>,
  delivery_id: Id<Deliveries>,
  kind: Kind,
  status: Status,
  starts_at: Moment,
  ends_at: Moment,
  cause: Cause?,
  line_id: Id<Lines>?,
  slip_number: Text?,
  kg: Kilograms?,
  note: Text,
  entered_at: Moment,
  dispute_reason: Text?,
  is_released: Bool,  // The terminal has agreed that the skipper may withdraw it.
  ruling: json.AsText<Ruling>? = none,
} where (kind == :stoppage) == (cause is not none) and (kind == :slip) == (line_id is not none)

pub Entry is row_ids.Searchable { skip ruling }

// An entry's times and weight as ruled are those that were entered, unless a ruling gives others.
pub fn Entry.start_as_ruled(self) -> Moment {
  ruling = @ruling?.value else return @starts_at
  ruling.at else ruling.starts_at else @starts_at
}

pub fn Entry.end_as_ruled(self) -> Moment {
  ruling = @ruling?.value else return @ends_at
  ruling.at else ruling.ends_at else @ends_at
}

pub fn Entry.kg_as_ruled(self) -> Kilograms? {
  ruling = @ruling?.value else return @kg
  ruling.kg else @kg
}

data Filter is http.Query { voyage_id: Int? = none, status: Status? = none }

fn list_entries(party: Party, filter: Filter, paging: Paging) -> Page<Entry> {
  var rows = access.entries(party)
  if filter.status is some(status) { rows = rows.where("status = {status}") }
  if filter.voyage_id is some(id) {
    rows = rows.where(
      "delivery_id in (select delivery.id from {access.deliveries(party)} where delivery.voyage_id = {id})"
    )
  }

  db.page<Entry>(rows, "id", paging.page())
}

// This bounds the work of a statement. Withdrawn entries don't count, so there's a way to make
// room.
const max_entries_per_voyage = 2_000

fn check_times(event: Event, loaded_at: Moment, now: Moment) {
  if event.kind != :notice and event.ends_at <= event.starts_at {
    fail error.bad_request("It has to end after it starts.", code: "bad_time")
  }

  if event.starts_at < loaded_at or event.ends_at > now {
    fail error.bad_request(
      "It has to be after the loading, and not in the future.",
      code: "bad_time",
    )
  }
}

// Time that's given up on one stoppage is free even if another over it is agreed, so a terminal has
// just one of its own at a time. Older voyages may have more.
fn check_is_not_repeated(edit tx: Tx, party: Party, delivery_id: Id<Deliveries>, stoppage: Event) {
  is_repeated = row.required(tx.one<Bool>("""
    select exists (
      select 1 from {access.entries(party)}
      join {access.deliveries(party)} on delivery.id = entry.delivery_id
      where (delivery.voyage_id, delivery.terminal_id) = (
          select voyage_id, terminal_id from {access.deliveries(party)} where id = {delivery_id})
        and entry.cause = 'terminal' and entry.status <> 'withdrawn'
        and entry.starts_at < {stoppage.ends_at} and entry.ends_at > {stoppage.starts_at})
    """))
  if is_repeated {
    fail error.conflict(
      "That terminal has a stoppage for some of that time already.",
      code: "duplicate",
    )
  }
}

// Every entry is added here.
fn add(
  edit tx: Tx,
  skipper: Skipper,
  delivery_id: Id<Deliveries>,
  event: Event,
  note: Str,
) -> Entry {
  party = skipper.party
  voyage = voyages.find_by_delivery(edit tx, party, delivery_id)
  voyage.check_is_open()
  check_times(event, voyage.loaded_at, Clock.now())

  entry_count = row.required(tx.one<Int>("""
    select count(*) from {access.entries(party)}
    join {access.deliveries(party)} on delivery.id = entry.delivery_id
    where delivery.voyage_id = {voyage.id} and entry.status <> 'withdrawn'
    """))
  if entry_count >= max_entries_per_voyage {
    fail error.conflict("The voyage has as many entries as it can hold.", code: "too_many_entries")
  }

  if event.cause == some(:terminal) { check_is_not_repeated(edit tx, party, delivery_id, event) }

  tx.execute_one<Entry>("""
    insert into {access.entries(party)}
      (delivery_id, kind, starts_at, ends_at, cause, line_id, slip_number, kg, note)
    values ({delivery_id}, {event.kind}, {event.starts_at}, {event.ends_at}, {event.cause},
      {event.line_id}, {event.slip_number}, {event.kg}, {note})
    on conflict do nothing returning *
    """)
    else fail error.conflict("That has been entered already.", code: "duplicate")
}

data NewNotice is Json { at: WholeMinute, note: Note = "" }

fn add_notice(skipper: Skipper, edit tx: Tx, id: Id<Deliveries>, new: NewNotice) -> Created<Entry> {
  event = Event { kind: :notice, starts_at: new.at, ends_at: new.at }
  Created(add(edit tx, skipper, id, event, new.note))
}

data NewStoppage is Json {
  cause: Cause,
  starts_at: WholeMinute,
  ends_at: WholeMinute,
  note: Note = "",
}

fn add_stoppage(
  skipper: Skipper,
  edit tx: Tx,
  id: Id<Deliveries>,
  new: NewStoppage,
) -> Created<Entry> {
  event = Event {
    kind: :stoppage,
    starts_at: new.starts_at,
    ends_at: new.ends_at,
    cause: new.cause,
  }

  Created(add(edit tx, skipper, id, event, new.note))
}

data NewSlip is Json {
  slip_number: Name,
  kg: Kilograms,
  starts_at: WholeMinute,
  ends_at: WholeMinute,
  note: Note = "",
}

// The database refuses a slip or a shortage for more than the line has left.
fn add_slip(skipper: Skipper, edit tx: Tx, id: Id<Lines>, new: NewSlip) -> Created<Entry> {
  line = voyages.find_line(edit tx, skipper.party, id)
  event = Event {
    kind: :slip,
    starts_at: new.starts_at,
    ends_at: new.ends_at,
    line_id: id,
    slip_number: new.slip_number,
    kg: new.kg,
  }

  Created(add(edit tx, skipper, line.delivery_id, event, new.note))
}

data NewShortage is Json { kg: Shortage, note: Note = "" }

// A shortage is the skipper's own admission, so no terminal has to confirm it.
fn set_shortage(skipper: Skipper, edit tx: Tx, id: Id<Lines>, new: NewShortage) -> Line {
  line = voyages.find_line(edit tx, skipper.party, id)
  voyages.find_by_delivery(edit tx, skipper.party, line.delivery_id).check_is_open()
  row.required(tx.execute_one<Line>("""
    update {access.lines(skipper.party)} set shortage_kg = {new.kg}, shortage_note = {new.note}
    where id = {id} returning *
    """))
}
