// How an entry comes to be agreed. A side can end a dispute only by giving way.
import error
import json { Json }
import server/db { Tx }
import server/http
import server/row_ids { Id }
import server/verbs { Verbs }
import ./access { Entries, Party, Skipper, Terminal }
import ./claims
import ./entries { Entry, Kind, Note, Status }
import ./ledger
import ./reliance
import ./rules
import ./voyages { Voyage }

pub fn add_routes(edit router: http.Router<Text>) {
  router.change("POST /entries/:id/confirm", confirm)
  router.change("POST /entries/:id/dispute", dispute)
  router.change("POST /entries/:id/release", release)
  router.change("POST /entries/:id/concede", concede)
  router.change("POST /entries/:id/withdraw", withdraw)
}

// The first three are the terminal's, and the others are the skipper's.
type Action = confirm | dispute | release | concede | withdraw

// Returns none if the action isn't allowed. A skipper can't withdraw a disputed stoppage alone,
// since its time would then go into the agreed claim.
table status_after(action: Action, kind: Kind, status: Status, is_released: Bool) -> Status? {
  _         | _                | :withdrawn            | _    => none
  :confirm  | _                | :pending or :disputed | _    => :confirmed
  :dispute  | _                | :pending              | _    => :disputed
  :release  | _                | :pending              | _    => none
  :release  | _                | _                     | _    => status
  :concede  | :stoppage        | :disputed             | _    => :conceded
  :withdraw | _                | :pending              | _    => :withdrawn
  :withdraw | _                | _                     | true => :withdrawn
  :withdraw | :notice or :slip | :disputed             | _    => :withdrawn
  _         | _                | _                     | _    => none
}

fn after(entry: Entry, action: Action) -> Entry? {
  // Each status is reached by one action, so only the terminal can confirm or dispute an entry, and
  // only the skipper can concede or withdraw it.
  claim if result is some(next) and next.status != entry.status {
    (action, next.status) is (:confirm, :confirmed)
      | (:dispute, :disputed)
      | (:concede, :conceded)
      | (:withdraw, :withdrawn)
  }

  // Only the terminal's own release marks an entry as released.
  claim if result is some(next) and next.is_released { action == :release }

  // What's settled changes only when the terminal has released it and the skipper withdraws it.
  claim if result is some(next)
      and entry.status is :confirmed | :conceded
      and next.status != entry.status {
    entry.is_released and action == :withdraw
  }

  // The skipper alone can end a dispute about a stoppage only by conceding it.
  claim if result is some(next) and entry.kind == :stoppage and entry.status == :disputed {
    next.status == :conceded or entry.is_released or action is :confirm | :release
  }

  status = try status_after(action, entry.kind, entry.status, entry.is_released)
  Entry { ..entry, status, is_released: action == :release }
}

// The only change that an entry of a closed voyage may have, by an answer or a ruling.
pub spec fn is_late_answer(entry: Entry, next: Entry) -> Bool {
  entry.kind == :stoppage
    and entry.status == :disputed
    and next.status != :pending
    and (next.status != :withdrawn or entry.cause == some(:rain))
    and next == Entry {
      ..entry,
      status: next.status,
      is_released: next.is_released,
      dispute_reason: next.dispute_reason,
      ruling: next.ruling,
    }
}

// Only disputes about stoppages outlast a voyage. Only rain can be withdrawn then, since any other
// could raise the claims at other terminals.
fn is_allowed_after_closing(entry: Entry, action: Action) -> Bool {
  claim if result and after(entry, action) is some(next) { is_late_answer(entry, next) }

  // A dispute can always be ended by giving way.
  claim if entry.kind == :stoppage and entry.status == :disputed and action is :confirm | :concede {
    result and after(entry, action) is some(next) and next.status != :disputed
  }

  entry.kind == :stoppage
    and entry.status == :disputed
    and (entry.cause == some(:rain) or action is not :release | :withdraw)
}

// Every change to an entry is saved here.
pub fn save(edit tx: Tx, party: Party, voyage: Voyage, entry: Entry, next: Entry) {
  proved require voyage.closed_at is none or is_late_answer(entry, next)

  // A settled entry, as each ruled one is, keeps its ruling or its lack of one. Its status changes
  // only by a withdrawal after a release.
  proved require entry.status is :pending | :disputed
    or (next.ruling == entry.ruling
      and (next.status == entry.status or (entry.is_released and next.status == :withdrawn)))

  // A closed voyage's claims are priced again, from rows that were read after the change.
  claim if succeeds and voyage.closed_at is not none { claims.reprice returned _ }
  claim before claims.reprice(_, _, books, _) {
    last ledger.load(_, _, voyage.id) returned loaded and identical(loaded, books)
  }

  claim before ledger.load(_, _, _) { db.Tx.save called }

  tx.save(access.entries(party), entry, next)
  if voyage.closed_at is not none {
    claims.reprice(edit tx, party, ledger.load(edit tx, party, voyage.id), Clock.now())
  }
}

pub fn wrong_status() -> error.Error {
  error.conflict("The entry's status doesn't allow that.", code: "wrong_status")
}

fn act(edit tx: Tx, party: Party, id: Id<Entries>, action: Action, reason: Text? = none) -> Entry {
  // Neither side can answer for the other.
  proved require party.role
    == if action is :confirm | :dispute | :release { :terminal } else { :skipper }

  // What's saved is the result of that action.
  claim before save(_, _, _, found, saved) {
    after(found, action) is some(due)
      and saved == Entry { ..due, dispute_reason: saved.dispute_reason }
  }

  // No stoppage is withdrawn while it's relied on.
  claim before save(_, _, of, found, saved) {
    if found.kind == :stoppage and saved.status == :withdrawn {
      last ledger.load(_, _, of.id) returned books
        and last Clock.now returned now
        and not rules.is_relied_on(books, now, found)
    }
  }

  entry = error.found(tx.find<Entry>(access.entries(party), id))
  voyage = voyages.find_by_delivery(edit tx, party, entry.delivery_id)
  if not is_allowed_after_closing(entry, action) { voyage.check_is_open() }

  var next = after(entry, action) else fail wrong_status()
  if action == :withdraw and entry.kind == :stoppage {
    books = ledger.load(edit tx, party, voyage.id)
    if reliance.is_relied_on(books, entry, Clock.now()) {
      fail error.conflict(
        "A terminal that has confirmed a slip relies on this delay.",
        code: "delay_relied_on",
      )
    }
  }

  if reason is not none { next.dispute_reason = reason }
  save(edit tx, party, voyage, entry, next)
  next
}

fn confirm(terminal: Terminal, edit tx: Tx, id: Id<Entries>) -> Entry {
  act(edit tx, terminal.party, id, :confirm)
}

pub type Reason = Note where not it.is_blank()
data Objection is Json { reason: Reason }

fn dispute(terminal: Terminal, edit tx: Tx, id: Id<Entries>, objection: Objection) -> Entry {
  act(edit tx, terminal.party, id, :dispute, objection.reason)
}

fn release(terminal: Terminal, edit tx: Tx, id: Id<Entries>) -> Entry {
  act(edit tx, terminal.party, id, :release)
}

fn concede(skipper: Skipper, edit tx: Tx, id: Id<Entries>) -> Entry {
  act(edit tx, skipper.party, id, :concede)
}

fn withdraw(skipper: Skipper, edit tx: Tx, id: Id<Entries>) -> Entry {
  act(edit tx, skipper.party, id, :withdraw)
}
