// How an entry comes to be agreed. A side can end a dispute only by giving way.
part proofs/answers

import error
import json { Json }
import server/db { Tx }
import server/http
import server/row_ids { Id }
import server/verbs { Verbs }
import ./access { Entries, Party, Skipper, Terminal }
import ./claims
import ./entries { Entry, Kind, Note, Status }
import ./ledger { Ledger }
import ./minutes
import ./pricing { Price }
import ./reliance
import ./rules
import ./timesheet { Treatment }
import ./voyages { Delivery, Voyage }

pub fn add_routes(edit router: http.Router<Text>) {
  router.change("POST /entries/:id/confirm", confirm)
  router.change("POST /entries/:id/dispute", dispute)
  router.change("POST /entries/:id/release", release)
  router.change("POST /entries/:id/concede", concede)
  router.change("POST /entries/:id/withdraw", withdraw)
}

// The first three are the terminal's, and the others are the skipper's.
type Action = confirm | dispute | release | concede | withdraw

// Returns none if the action isn't allowed. A skipper can't withdraw a disputed stoppage alone,
// since its time would then go into the agreed claim.
table status_after(action: Action, kind: Kind, status: Status, is_released: Bool) -> Status? {
  _         | _                | :withdrawn            | _    => none
  :confirm  | _                | :pending or :disputed | _    => :confirmed
  :dispute  | _                | :pending              | _    => :disputed
  :release  | _                | :pending              | _    => none
  :release  | _                | _                     | _    => status
  :concede  | :stoppage        | :disputed             | _    => :conceded
  :withdraw | _                | :pending              | _    => :withdrawn
  :withdraw | _                | _                     | true => :withdrawn
  :withdraw | :notice or :slip | :disputed             | _    => :withdrawn
  _         | _                | _                     | _    => none
}

fn after(entry: Entry, action: Action) -> Entry? {
  // Each status is reached by one action, so only the terminal can confirm or dispute an entry, and
  // only the skipper can concede or withdraw it.
  claim if result is some(next) and next.status != entry.status {
    (action, next.status) is (:confirm, :confirmed)
      | (:dispute, :disputed)
      | (:concede, :conceded)
      | (:withdraw, :withdrawn)
  }

  // Only the terminal's own release marks an entry as released.
  claim if result is some(next) and next.is_released { action == :release }

  // What's settled changes only when the terminal has released it and the skipper withdraws it.
  claim if result is some(next)
      and entry.status is :confirmed | :conceded
      and next.status != entry.status {
    entry.is_released and action == :withdraw
  }

  // The skipper alone can end a dispute about a stoppage only by conceding it.
  claim if result is some(next) and entry.kind == :stoppage and entry.status == :disputed {
    next.status == :conceded or entry.is_released or action is :confirm | :release
  }

  status = try status_after(action, entry.kind, entry.status, entry.is_released)
  Entry { ..entry, status, is_released: action == :release }
}

// The only change that an entry of a closed voyage may have, by an answer or a ruling.
pub spec fn is_late_answer(entry: Entry, next: Entry) -> Bool {
  entry.kind == :stoppage
    and entry.status == :disputed
    and next.status != :pending
    and (next.status != :withdrawn or entry.cause == some(:rain))
    and next == Entry {
      ..entry,
      status: next.status,
      is_released: next.is_released,
      dispute_reason: next.dispute_reason,
      ruling: next.ruling,
    }
}

// Only disputes about stoppages outlast a voyage. Only rain can be withdrawn then, since any other
// could raise the claims at other terminals.
fn is_allowed_after_closing(entry: Entry, action: Action) -> Bool {
  claim if result and after(entry, action) is some(next) { is_late_answer(entry, next) }

  // A dispute can always be ended by giving way.
  claim if entry.kind == :stoppage and entry.status == :disputed and action is :confirm | :concede {
    result and after(entry, action) is some(next) and next.status != :disputed
  }

  entry.kind == :stoppage
    and entry.status == :disputed
    and (entry.cause == some(:rain) or action is not :release | :withdraw)
}

// Every change to an entry is saved here.
pub fn save(edit tx: Tx, party: Party, voyage: Voyage, entry: Entry, next: Entry) {
  proved require voyage.closed_at is none or is_late_answer(entry, next)

  // A settled entry, as each ruled one is, keeps its ruling or its lack of one. Its status changes
  // only by a withdrawal after a release.
  proved require entry.status is :pending | :disputed
    or (next.ruling == entry.ruling
      and (next.status == entry.status or (entry.is_released and next.status == :withdrawn)))

  // A closed voyage's claims are priced again, from rows that were read after the change.
  claim if succeeds and voyage.closed_at is not none { claims.reprice returned _ }
  claim before claims.reprice(_, _, books, _) {
    last ledger.load(_, _, voyage.id) returned loaded and identical(loaded, books)
  }

  claim before ledger.load(_, _, _) { db.Tx.save called }

  tx.save(access.entries(party), entry, next)
  if voyage.closed_at is not none {
    claims.reprice(edit tx, party, ledger.load(edit tx, party, voyage.id), Clock.now())
  }
}

pub fn wrong_status() -> error.Error {
  error.conflict("The entry's status doesn't allow that.", code: "wrong_status")
}

fn act(edit tx: Tx, party: Party, id: Id<Entries>, action: Action, reason: Text? = none) -> Entry {
  // Neither side can answer for the other.
  proved require party.role
    == if action is :confirm | :dispute | :release { :terminal } else { :skipper }

  // What's saved is the result of that action.
  claim before save(_, _, _, found, saved) {
    after(found, action) is some(due)
      and saved == Entry { ..due, dispute_reason: saved.dispute_reason }
  }

  // No stoppage is withdrawn while it's relied on.
  claim before save(_, _, of, found, saved) {
    if found.kind == :stoppage and saved.status == :withdrawn {
      last ledger.load(_, _, of.id) returned books
        and last Clock.now returned now
        and not rules.is_relied_on(books, now, found)
    }
  }

  entry = error.found(tx.find<Entry>(access.entries(party), id))
  voyage = voyages.find_by_delivery(edit tx, party, entry.delivery_id)
  if not is_allowed_after_closing(entry, action) { voyage.check_is_open() }

  var next = after(entry, action) else fail wrong_status()
  if action == :withdraw and entry.kind == :stoppage {
    books = ledger.load(edit tx, party, voyage.id)
    if reliance.is_relied_on(books, entry, Clock.now()) {
      fail error.conflict(
        "A terminal that has confirmed a slip relies on this delay.",
        code: "delay_relied_on",
      )
    }
  }

  if reason is not none { next.dispute_reason = reason }
  save(edit tx, party, voyage, entry, next)
  next
}

fn confirm(terminal: Terminal, edit tx: Tx, id: Id<Entries>) -> Entry {
  act(edit tx, terminal.party, id, :confirm)
}

pub type Reason = Note where not it.is_blank()
data Objection is Json { reason: Reason }

fn dispute(terminal: Terminal, edit tx: Tx, id: Id<Entries>, objection: Objection) -> Entry {
  act(edit tx, terminal.party, id, :dispute, objection.reason)
}

fn release(terminal: Terminal, edit tx: Tx, id: Id<Entries>) -> Entry {
  act(edit tx, terminal.party, id, :release)
}

fn concede(skipper: Skipper, edit tx: Tx, id: Id<Entries>) -> Entry {
  act(edit tx, skipper.party, id, :concede)
}

fn withdraw(skipper: Skipper, edit tx: Tx, id: Id<Entries>) -> Entry {
  act(edit tx, skipper.party, id, :withdraw)
}

// ## Why a saved claim stays equal to the statement

// Two readings of a closed voyage, which may list its entries in any order.
spec fn are_closed_alike(before: Ledger, later: Ledger) -> Bool {
  later.voyage.terms.value == before.voyage.terms.value
    and rules.has_holdups(later) == rules.has_holdups(before)
    and later.deliveries == before.deliveries
    and rules.is_all_accounted_for(before)
    and rules.is_all_accounted_for(later)
}

spec fn has_same_entries(before: Ledger, later: Ledger) -> Bool {
  (every it in before.entries { later.entries.has(it) })
    and every it in later.entries { before.entries.has(it) }
}

// A ledger leaves out withdrawn entries.
spec fn has_replaced(before: Ledger, later: Ledger, entry: Entry, next: Entry) -> Bool {
  before.entries.has(entry)
    and (later.entries.has(next) or next.status == :withdrawn)
    and (every it in before.entries { it == entry or later.entries.has(it) })
    and every it in later.entries { it == next or before.entries.has(it) }
}

// A claim that was saved at one time is still the statement's price at any other.
pub proof fn time_moves_no_claim(
  before: Ledger,
  then: Moment,
  later: Ledger,
  now: Moment,
  holder: Size,
) {
  require are_closed_alike(before, later),
    has_same_entries(before, later),
    holder < before.deliveries.size
  claim if before.reckon(then) returns saved and later.reckon(now) returns shown {
    shown[holder].price == saved[holder].price
  }

  prove every treatment: Treatment {
    rules.minutes_booked(before, then, holder, treatment)
      == rules.minutes_booked(later, now, holder, treatment)
  } by {
    same_entries_same_minutes(before, then, later, now, holder, treatment)
  }
}

pub proof fn late_answer_moves_claims_fairly(
  before: Ledger,
  then: Moment,
  later: Ledger,
  now: Moment,
  entry: Entry,
  next: Entry,
  holder: Size,
) {
  require are_closed_alike(before, later), holder < before.deliveries.size
  require is_late_answer(entry, next), has_replaced(before, later, entry, next)

  // The claims at other terminals stay as they were, so they don't have to be saved again.
  claim if rules.terminal_of(before, entry) != some(before.deliveries[holder].terminal_id)
      and before.reckon(then) returns saved
      and later.reckon(now) returns shown {
    shown[holder].price == saved[holder].price
  }

  // An agreed amount never falls, and rises only by what was in dispute.
  claim if before.reckon(then) returns saved and later.reckon(now) returns shown {
    saved[holder].price.agreed_cents <= shown[holder].price.agreed_cents
      and shown[holder].price.agreed_cents + shown[holder].price.disputed_cents
        <= saved[holder].price.agreed_cents + saved[holder].price.disputed_cents
  }

  // No free minute gets a price, so two closed voyages that share none never will.
  claim every minute: Int {
    not rules.is_priced(later, now, holder, minute) or rules.is_priced(before, then, holder, minute)
  } by {
    clocks_stand_still(before, then, later, now, holder, minute)
    late_answer_moves_minute(
      before,
      later,
      entry,
      next,
      before.deliveries[holder].terminal_id,
      minute,
    )
  }

  late_answer_moves_minutes(before, then, later, now, entry, next, holder)
  spec delivery = before.deliveries[holder]
  spec was_counted = rules.minutes_booked(before, then, holder, :counted)
  spec counted = rules.minutes_booked(later, now, holder, :counted)
  rules.cost_grows(before, delivery, was_counted, counted)
}

// ## Why a terminal can trust the delays that it saw when it signed

// Withdrawing a barge's delay that isn't relied on changes nothing for a delivery that has a
// confirmed slip, unless its own terminal released the delay.
pub proof fn withdrawn_delay_costs_no_signer(
  before: Ledger,
  later: Ledger,
  now: Moment,
  delay: Entry,
  holder: Size,
) {
  require is_barges_delay(delay), has_withdrawn(before, later, delay)
  require not rules.is_relied_on(before, now, delay)
  require holder < before.deliveries.size,
    rules.has_signed_with(before, before.deliveries[holder], delay)
  claim if before.reckon(now) returns signed and later.reckon(now) returns shown {
    shown[holder] == signed[holder]
  }

  prove every minute: Int {
    every treatment: Treatment {
      rules.is_booked(before, now, holder, treatment, minute)
        == rules.is_booked(later, now, holder, treatment, minute)
    }
  } by {
    withdrawal_moves_no_clock(before, later, now, delay, holder, minute)
    delay_frees_its_own_time(before, later, delay, before.deliveries[holder].terminal_id, minute)
  }

  if before.reckon(now) returns signed and later.reckon(now) returns shown {
    ledger.same_reckoning(before, holder, signed[holder], later, holder, shown[holder], now)
  }
}

spec fn is_barges_delay(entry: Entry) -> Bool { entry.cause == some(:barge) }

spec fn has_withdrawn(before: Ledger, later: Ledger, stoppage: Entry) -> Bool {
  stoppage.kind == :stoppage
    and identical(later.voyage, before.voyage)
    and later.deliveries == before.deliveries
    and later.lines == before.lines
    and later.entries == before.entries.filter(it => it != stoppage)
}

// Only a released or an unanswered stoppage can be, and a ruling would have answered it.
spec fn could_be_withdrawn(stoppage: Entry) -> Bool {
  stoppage.kind == :stoppage
    and (stoppage.is_released or (stoppage.status == :pending and stoppage.ruling is none))
}

spec fn costs_no_more(price: Price, signed: Price) -> Bool {
  price.agreed_cents <= signed.agreed_cents
    and price.agreed_cents + price.disputed_cents <= signed.agreed_cents + signed.disputed_cents
}

// A stoppage on the delivery itself, that its terminal stands by, has the minute too.
spec fn has_taken_over(books: Ledger, delivery: Delivery, stoppage: Entry, minute: Int) -> Bool {
  stoppage.cause == some(:terminal)
    and rules.lasts_through(stoppage, minute)
    and rules.has_accepted(books, delivery, minute)
}

// Without the stoppage, a delivery has no new counted or disputed minute but those it took over.
spec fn gains_only_what_it_took_over(
  books: Ledger,
  now: Moment,
  stoppage: Entry,
  holder: Int,
) -> Bool {
  0 <= holder < books.deliveries.size and every minute: Int {
    has_taken_over(books, books.deliveries[holder], stoppage, minute)
      or is_priced_alike(books, rules.without(books, stoppage), now, holder, minute)
  }
}

spec fn is_priced_alike(
  before: Ledger,
  later: Ledger,
  now: Moment,
  holder: Int,
  minute: Int,
) -> Bool {
  every treatment: Treatment {
    if treatment is :counted | :disputed
        and rules.is_booked(later, now, holder, treatment, minute) {
      rules.is_booked(before, now, holder, treatment, minute)
    }
  }
}

spec fn has_taken_over_any(books: Ledger, delivery: Delivery, stoppage: Entry) -> Bool {
  any minute: Int { has_taken_over(books, delivery, stoppage, minute) }
}

// Withdrawing any stoppage may take time off such a delivery, but raises its price only by time
// that it took over.
pub proof fn withdrawn_stoppage_costs_no_signer(
  before: Ledger,
  later: Ledger,
  now: Moment,
  stoppage: Entry,
  holder: Size,
) {
  require could_be_withdrawn(stoppage), identical(later, rules.without(before, stoppage))
  require not rules.is_relied_on(before, now, stoppage)
  require holder < before.deliveries.size,
    rules.has_signed_with(before, before.deliveries[holder], stoppage)
  claim gains_only_what_it_took_over(before, now, stoppage, holder)
  claim if not has_taken_over_any(before, before.deliveries[holder], stoppage)
      and before.reckon(now) returns signed
      and later.reckon(now) returns shown {
    costs_no_more(shown[holder].price, signed[holder].price)
  }

  prove every minute: Int { not needs(before, now, stoppage, holder, minute) } by {
    if not rules.lasts_through(stoppage, minute) {
      withdrawal_moves_no_clock(before, later, now, stoppage, holder, minute)
    }
  }

  needless_stoppage_saves_nothing(before, later, now, stoppage, holder)
}

// Two states of a voyage. Its lines, which have the shortages, and its barge's delays may differ.
spec fn is_detour(books: Ledger, detour: Ledger) -> Bool {
  identical(detour.voyage, books.voyage)
    and detour.deliveries == books.deliveries
    and (every it in books.entries { is_barges_delay(it) or detour.entries.has(it) })
    and every it in detour.entries { is_barges_delay(it) or books.entries.has(it) }
}

// Rule 11. A delivery's last slip is signed. Whatever shortages and barge's delays there are when a
// stoppage is withdrawn, and whatever there are afterwards, that raises its price only by time
// that it took over.
pub proof fn no_detour_costs_a_signer(
  books: Ledger,
  detour: Ledger,
  now: Moment,
  stoppage: Entry,
  holder: Size,
) {
  require is_detour(books, detour), not rules.is_relied_on(detour, now, stoppage)
  require could_be_withdrawn(stoppage), rules.end_of(stoppage) <= rules.minute_at(now)
  require holder < books.deliveries.size,
    rules.has_signed_with(books, books.deliveries[holder], stoppage),
    not rules.has_undelivered_cargo(books, books.deliveries[holder])

  spec later = rules.without(books, stoppage)
  claim gains_only_what_it_took_over(books, now, stoppage, holder)
  claim if not has_taken_over_any(books, books.deliveries[holder], stoppage)
      and books.reckon(now) returns signed
      and later.reckon(now) returns shown {
    costs_no_more(shown[holder].price, signed[holder].price)
  }

  prove every minute: Int { not needs(books, now, stoppage, holder, minute) } by {
    detour_hides_no_need(books, detour, now, stoppage, holder, minute)
  }

  needless_stoppage_saves_nothing(books, later, now, stoppage, holder)
}

// ## Why a skipper can put a misplaced stoppage right

// The delivery's clock had started, and its terminal stands by a stoppage of its own for the
// minute.
spec fn owns_up_to(books: Ledger, delivery: Delivery, minute: Int) -> Bool {
  rules.has_started(books, delivery, minute) and any it in books.entries {
    it.delivery_id == delivery.id
      and it.cause == some(:terminal)
      and it.status == :confirmed
      and not it.is_released
      and rules.lasts_through(it, minute)
      and rules.stands_through(it, minute)
  }
}

// Nobody relies on a stoppage once another delivery has owned up to all of its time, and no third
// has a stoppage then.
pub proof fn misplaced_stoppage_can_be_withdrawn(
  books: Ledger,
  now: Moment,
  wrong: Entry,
  owner: Size,
) {
  require books.voyage.closed_at is none, is_misplaced(books, wrong, owner)
  require wrong.cause == some(:terminal), rules.end_of(wrong) <= rules.minute_at(now)
  claim not rules.is_relied_on(books, now, wrong)

  owner_is_the_only_gainer(books, now, wrong, owner)
  owner_is_the_only_gainer(rules.all_short(books), now, wrong, owner)
}

spec fn is_misplaced(books: Ledger, wrong: Entry, owner: Size) -> Bool {
  rest = rules.without(books, wrong)
  owner < books.deliveries.size and every minute: Int {
    if rules.lasts_through(wrong, minute) {
      owns_up_to(rest, books.deliveries[owner], minute) and every i, other in books.deliveries {
        i == owner or not rules.is_lying_at(rest, other, minute)
      }
    }
  }
}
