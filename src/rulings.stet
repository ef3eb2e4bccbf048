// How the association decides an entry that the two sides don't.
import error
import json { Json }
import sql
import server/db { Tx }
import server/http
import server/row_ids { Id }
import server/verbs { Verbs }
import ./access { Association, Entries, Party }
import ./answers { Reason }
import ./entries { Entry, Kind, Outcome, Ruling, Status }
import ./ledger { Ledger }
import ./minutes { WholeMinute }
import ./proofs/alike
import ./rules
import ./timesheet { Treatment }
import ./voyages { Kilograms }

pub fn add_routes(edit router: http.Router<Text>) {
  router.change("POST /entries/:id/ruling", rule_on)
}

const time_to_answer = 168h

// No answer makes a ruled entry unanswered or disputed again, so it has one ruling at most.
fn is_open_to_ruling(entry: Entry, now: Moment) -> Bool {
  entry.status == :disputed
    or (entry.status == :pending and now - entry.entered_at >= time_to_answer)
}

// The same test, for the reports.
pub fn open_entries(party: Party, now: Moment) -> sql.Rows<Entries> {
  access.entries(party)
    .where("status = 'disputed' or (status = 'pending' and entered_at <= {now - time_to_answer})")
    .read_only()
}

table status_after(outcome: Outcome, kind: Kind) -> Status {
  :upheld   | _                => :confirmed
  :rejected | :stoppage        => :conceded
  :rejected | :notice or :slip => :withdrawn
}

fn after(entry: Entry, ruling: Ruling) -> Entry {
  Entry {
    ..entry,
    status: status_after(ruling.outcome, entry.kind),
    is_released: false,
    ruling: json.AsText(ruling),
  }
}

table Flaw       | message: error.Sentence {
  not_upheld     | "Only an entry that's upheld can be narrowed."
  wrong_kind     | "A value doesn't fit that kind of entry."
  widens         | "A ruling can't widen an entry."
  leaves_no_time | "It has to end after it starts."
  in_the_future  | "It can't be in the future."
}

spec fn may_narrow(ruling: Ruling, entry: Entry) -> Bool {
  is_upheld = ruling.outcome == :upheld
  (from, to) = (ruling.starts_at else entry.starts_at, ruling.ends_at else entry.ends_at)
  (if ruling.at is some(at) {
    is_upheld and entry.kind == :notice and entry.starts_at <= at <= ruling.ruled_at
  })
    and (if ruling.kg is some(kg) {
      is_upheld and entry.kind == :slip and kg <= (entry.kg else 0)
    })
    and if ruling.starts_at is not none or ruling.ends_at is not none {
      is_upheld and entry.kind != :notice and entry.starts_at <= from < to <= entry.ends_at
    }
}

fn flaw_in(ruling: Ruling, entry: Entry) -> Flaw? {
  claim (result is none) == may_narrow(ruling, entry)

  has_times = ruling.starts_at is not none or ruling.ends_at is not none
  has_values = has_times or ruling.at is not none or ruling.kg is not none
  if has_values and ruling.outcome == :rejected { return :not_upheld }

  if ruling.at is some(at) {
    if entry.kind != :notice { return :wrong_kind }
    if at < entry.starts_at { return :widens }
    if at > ruling.ruled_at { return :in_the_future }
  }

  if ruling.kg is some(kg) {
    if entry.kind != :slip { return :wrong_kind }
    if kg > (entry.kg else panic("a slip has a weight")) { return :widens }
  }

  if has_times {
    if entry.kind == :notice { return :wrong_kind }
    (from, to) = (ruling.starts_at else entry.starts_at, ruling.ends_at else entry.ends_at)
    if from < entry.starts_at or to > entry.ends_at { return :widens }
    if to <= from { return :leaves_no_time }
  }

  none
}

data NewRuling is Json {
  outcome: Outcome,
  reason: Reason,
  at: WholeMinute? = none,
  starts_at: WholeMinute? = none,
  ends_at: WholeMinute? = none,
  kg: Kilograms? = none,
}

fn rule_on(association: Association, edit tx: Tx, id: Id<Entries>, new: NewRuling) -> Entry {
  // No ruling overrides what both sides have agreed, or a terminal that still has time to answer.
  claim before answers.save(_, _, _, found, _) {
    last Clock.now returned now
      and (found.status == :disputed
        or (found.status == :pending and now - found.entered_at >= 168h))
  }

  // It settles the entry and ends any release, and what was entered and objected stays.
  claim before answers.save(_, _, _, found, saved) {
    saved.status is :confirmed | :conceded | :withdrawn
      and saved == Entry { ..found, status: saved.status, is_released: false, ruling: saved.ruling }
  }

  claim before answers.save(_, _, _, found, saved) {
    saved.ruling is some(ruling)
      and ruling.value.outcome == new.outcome
      and saved == after(found, ruling.value)
  }

  // Nobody gets more time or more cargo from a ruling than was entered.
  claim before answers.save(_, _, _, _, saved) { rules.is_within_bounds(saved) }

  (party, now) = (association.party, Clock.now())
  entry = error.found(tx.find<Entry>(access.entries(party), id))
  voyage = voyages.find_by_delivery(edit tx, party, entry.delivery_id)

  // Only a dispute about a stoppage outlasts its voyage.
  if entry.kind != :stoppage or entry.status != :disputed { voyage.check_is_open() }
  if not is_open_to_ruling(entry, now) {
    if entry.status != :pending { fail answers.wrong_status() }
    fail error.conflict("The terminal still has time to answer.", code: "too_early")
  }

  ruling = Ruling {
    outcome: new.outcome,
    reason: new.reason,
    at: new.at,
    starts_at: new.starts_at,
    ends_at: new.ends_at,
    kg: new.kg,
    ruled_by: party.id,
    ruled_at: now,
  }

  if flaw_in(ruling, entry) is some(flaw) {
    fail error.bad_request(flaw.message, code: "bad_ruling")
  }

  next = after(entry, ruling)
  answers.save(edit tx, party, voyage, entry, next)
  next
}

// ## Why a ruling on a stoppage is a matter for one terminal

spec fn has_saved(before: Ledger, later: Ledger, entry: Entry, next: Entry) -> Bool {
  identical(later.voyage, before.voyage)
    and later.deliveries == before.deliveries
    and later.lines == before.lines
    and later.entries == before.entries.map(it => if it == entry { next } else { it })
}

// The voyage may be open or closed. `guarantees.late_answer_moves_claims_fairly` says what else
// holds after closing.
pub proof fn ruling_moves_no_other_terminal(
  before: Ledger,
  later: Ledger,
  now: Moment,
  stoppage: Entry,
  ruling: Ruling,
  holder: Size,
) {
  require stoppage.kind == :stoppage, is_open_to_ruling(stoppage, now)
  require has_saved(before, later, stoppage, after(stoppage, ruling))
  require holder < before.deliveries.size,
    rules.terminal_of(before, stoppage) != some(before.deliveries[holder].terminal_id)
  claim if before.reckon(now) returns unruled and later.reckon(now) returns shown {
    shown[holder] == unruled[holder]
  }

  prove every line in before.lines {
    rules.confirmed_kg(later.entries, line) == rules.confirmed_kg(before.entries, line)
  }

  alike.same_terminals(before, later)
  prove every minute: Int {
    every treatment: Treatment {
      rules.is_booked(before, now, holder, treatment, minute)
        == rules.is_booked(later, now, holder, treatment, minute)
    }
  } by {
    alike.same_holder(before, now, later, now, holder, minute)
    alike.same_treatment(before, later, before.deliveries[holder].terminal_id, minute)
  }

  if before.reckon(now) returns unruled and later.reckon(now) returns shown {
    alike.same_reckoning(before, holder, unruled[holder], later, holder, shown[holder], now)
  }
}
