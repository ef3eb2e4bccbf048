// How an entry comes to be agreed. A side can end a dispute only by giving way.
import error
import json { Json }
import server/db { Tx }
import server/http
import server/row_ids { Id }
import server/verbs { Verbs }
import ./access { Entries, Party, Skipper, Terminal }
import ./claims
import ./entries { Entry, Kind, Note, Status }
import ./voyages

pub fn add_routes(edit router: http.Router<Text>) {
  router.change("POST /entries/:id/confirm", confirm)
  router.change("POST /entries/:id/dispute", dispute)
  router.change("POST /entries/:id/release", release)
  router.change("POST /entries/:id/concede", concede)
  router.change("POST /entries/:id/withdraw", withdraw)
}

// The first three are the terminal's, and the others are the skipper's.
type Action = confirm | dispute | release | concede | withdraw

// Returns none if the action isn't allowed. A skipper can't withdraw a disputed stoppage alone,
// since its time would then go into the agreed claim.
table status_after(action: Action, kind: Kind, status: Status, is_released: Bool) -> Status? {
  _         | _                | :withdrawn            | _    => none
  :confirm  | _                | :pending or :disputed | _    => :confirmed
  :dispute  | _                | :pending              | _    => :disputed
  :release  | _                | :pending              | _    => none
  :release  | _                | _                     | _    => status
  :concede  | :stoppage        | :disputed             | _    => :conceded
  :withdraw | _                | :pending              | _    => :withdrawn
  :withdraw | _                | _                     | true => :withdrawn
  :withdraw | :notice or :slip | :disputed             | _    => :withdrawn
  _         | _                | _                     | _    => none
}

fn after(entry: Entry, action: Action) -> Entry? {
  // Only the terminal's own release marks an entry as released.
  claim if result is some(next) and next.is_released { action == :release }

  // What's settled changes only when the terminal has released it and the skipper withdraws it.
  claim if result is some(next)
      and entry.status is :confirmed | :conceded
      and next.status != entry.status {
    entry.is_released and action == :withdraw
  }

  // The skipper alone can end a dispute about a stoppage only by conceding it.
  claim if result is some(next) and entry.kind == :stoppage and entry.status == :disputed {
    next.status == :conceded or entry.is_released or action is :confirm | :release
  }

  status = try status_after(action, entry.kind, entry.status, entry.is_released)
  Entry { ..entry, status, is_released: action == :release }
}

// Only disputes about stoppages outlast a voyage. A barge's delay can't be withdrawn then, since
// that could raise the claims at other terminals.
fn is_allowed_after_closing(entry: Entry, action: Action) -> Bool {
  entry.kind == :stoppage
    and entry.status == :disputed
    and not (entry.cause == some(:barge) and action is :release | :withdraw)
}

fn act(edit tx: Tx, party: Party, id: Id<Entries>, action: Action, reason: Text? = none) -> Entry {
  entry = error.found(tx.find<Entry>(access.entries(party), id))
  voyage = voyages.find_by_delivery(edit tx, party, entry.delivery_id)
  if not is_allowed_after_closing(entry, action) { voyage.check_is_open() }

  var next = after(entry, action)
    else fail error.conflict("The entry's status doesn't allow that.", code: "wrong_status")
  if reason is not none { next.dispute_reason = reason }
  tx.save(access.entries(party), entry, next)
  if voyage.closed_at is not none { claims.reprice(edit tx, party, voyage.id) }
  next
}

fn confirm(terminal: Terminal, edit tx: Tx, id: Id<Entries>) -> Entry {
  act(edit tx, terminal.party, id, :confirm)
}

type Reason = Note where not it.is_blank()
data Objection is Json { reason: Reason }

fn dispute(terminal: Terminal, edit tx: Tx, id: Id<Entries>, objection: Objection) -> Entry {
  act(edit tx, terminal.party, id, :dispute, objection.reason)
}

fn release(terminal: Terminal, edit tx: Tx, id: Id<Entries>) -> Entry {
  act(edit tx, terminal.party, id, :release)
}

fn concede(skipper: Skipper, edit tx: Tx, id: Id<Entries>) -> Entry {
  act(edit tx, skipper.party, id, :concede)
}

fn withdraw(skipper: Skipper, edit tx: Tx, id: Id<Entries>) -> Entry {
  act(edit tx, skipper.party, id, :withdraw)
}
