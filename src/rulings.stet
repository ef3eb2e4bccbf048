// How the association decides an entry that the two sides don't.
import error
import json { Json }
import server/db { Tx }
import server/http
import server/row_ids { Id }
import server/verbs { Verbs }
import ./access { Association, Entries }
import ./answers { Reason }
import ./entries { Entry, Kind, Outcome, Ruling, Status }
import ./voyages

pub fn add_routes(edit router: http.Router<Text>) {
  router.change("POST /entries/:id/ruling", rule_on)
}

const time_to_answer = 168h

// No answer makes a ruled entry unanswered or disputed again, so it has one ruling at most.
fn is_open_to_ruling(entry: Entry, now: Moment) -> Bool {
  entry.status == :disputed
    or (entry.status == :pending and entry.entered_at <= now - time_to_answer)
}

table status_after(outcome: Outcome, kind: Kind) -> Status {
  :upheld   | _                => :confirmed
  :rejected | :stoppage        => :conceded
  :rejected | :notice or :slip => :withdrawn
}

fn after(entry: Entry, ruling: Ruling) -> Entry {
  Entry {
    ..entry,
    status: status_after(ruling.outcome, entry.kind),
    is_released: false,
    ruling: json.AsText(ruling),
  }
}

data NewRuling is Json { outcome: Outcome, reason: Reason }

fn rule_on(association: Association, edit tx: Tx, id: Id<Entries>, new: NewRuling) -> Entry {
  // No ruling overrides what both sides have agreed, or a terminal that still has time to answer.
  claim before answers.save(_, _, _, found, _) {
    last Clock.now returned now
      and (found.status == :disputed
        or (found.status == :pending
          and now.micros() - found.entered_at.micros() >= 168 * 3_600_000_000))
  }

  // It settles the entry and ends any release, and what was entered and objected stays.
  claim before answers.save(_, _, _, found, saved) {
    saved.status is :confirmed | :conceded | :withdrawn
      and saved == Entry { ..found, status: saved.status, is_released: false, ruling: saved.ruling }
  }

  claim before answers.save(_, _, _, found, saved) {
    saved.ruling is some(ruling)
      and ruling.value.outcome == new.outcome
      and saved == after(found, ruling.value)
  }

  (party, now) = (association.party, Clock.now())
  entry = error.found(tx.find<Entry>(access.entries(party), id))
  voyage = voyages.find_by_delivery(edit tx, party, entry.delivery_id)
  if entry.kind != :stoppage or entry.status != :disputed { voyage.check_is_open() }
  if not is_open_to_ruling(entry, now) {
    if entry.status != :pending { fail answers.wrong_status() }
    fail error.conflict("The terminal still has time to answer.", code: "too_early")
  }

  ruling = Ruling { outcome: new.outcome, reason: new.reason, ruled_by: party.id, ruled_at: now }
  next = after(entry, ruling)
  answers.save(edit tx, party, voyage, entry, next)
  next
}
