// The rules for charging time, said of one minute and straight from a voyage's rows. Only claims
// use this. It calls none of the code that works out a statement, which is proved to agree with it.
import ./calendar { Calendar }
import ./entries { Entry }
import ./ledger { Ledger }
import ./minutes
import ./timesheet { Treatment }
import ./voyages { Delivery, Line }

pub spec fn minute_at(moment: Moment) -> Int { moment.seconds().floor_div(60) }
pub spec fn start_of(entry: Entry) -> Int { minute_at(entry.starts_at) }
pub spec fn end_of(entry: Entry) -> Int { minute_at(entry.ends_at) }

pub spec fn lasts_through(entry: Entry, minute: Int) -> Bool {
  start_of(entry) <= minute < end_of(entry)
}

// ## An entry as ruled, which is as it was entered if no ruling has narrowed it

pub spec fn start_as_ruled(entry: Entry) -> Int {
  ruling = entry.ruling else return start_of(entry)
  minute_at(ruling.value.at else ruling.value.starts_at else entry.starts_at)
}

pub spec fn end_as_ruled(entry: Entry) -> Int {
  ruling = entry.ruling else return end_of(entry)
  minute_at(ruling.value.at else ruling.value.ends_at else entry.ends_at)
}

pub spec fn lasts_through_as_ruled(entry: Entry, minute: Int) -> Bool {
  start_as_ruled(entry) <= minute < end_as_ruled(entry)
}

pub spec fn kg_as_ruled(entry: Entry) -> Int {
  if entry.ruling is some(ruling) and ruling.value.kg is some(kg) { kg } else { entry.kg else 0 }
}

// No ruling has widened the entry. The database keeps this true.
pub spec fn is_within_bounds(entry: Entry) -> Bool {
  start_of(entry) <= start_as_ruled(entry)
    and (entry.kind == :notice or end_as_ruled(entry) <= end_of(entry))
    and kg_as_ruled(entry) <= (entry.kg else 0)
}

// ## Cargo

// The weight on a line's confirmed slips.
pub spec fn confirmed_kg(entries: [Entry], line: Line) -> Int {
  entries.sum(it => if it.line_id == some(line.id) and it.status == :confirmed {
    kg_as_ruled(it)
  } else {
    0
  })
}

// The weight on a line's slips, even if they're unanswered or disputed.
pub spec fn entered_kg(entries: [Entry], line: Line) -> Int {
  entries.sum(
    it => if it.line_id == some(line.id) and it.status is :pending | :confirmed | :disputed {
      kg_as_ruled(it)
    } else {
      0
    }
  )
}

pub spec fn has_undelivered_cargo(books: Ledger, delivery: Delivery) -> Bool {
  any line in books.lines {
    line.delivery_id == delivery.id
      and confirmed_kg(books.entries, line) + line.shortage_kg < line.loaded_kg
  }
}

// The database keeps this true of a closed voyage.
pub spec fn is_all_accounted_for(books: Ledger) -> Bool {
  every line in books.lines {
    confirmed_kg(books.entries, line) + line.shortage_kg == line.loaded_kg
  }
}

// ## Whose a minute is

pub spec fn is_confirmed_for(entry: Entry, delivery: Delivery) -> Bool {
  entry.delivery_id == delivery.id and entry.status == :confirmed and entry.kind != :stoppage
}

// When a notice or a slip would start a delivery's clock.
pub spec fn clock_start(books: Ledger, entry: Entry) -> Int {
  start_as_ruled(entry)
    + if entry.kind == :notice { books.voyage.terms.value.notice_hours * 60 } else { 0 }
}

pub spec fn has_started(books: Ledger, delivery: Delivery, minute: Int) -> Bool {
  any entry in books.entries {
    is_confirmed_for(entry, delivery) and clock_start(books, entry) <= minute
  }
}

// Only a voyage that was closed before there was a rule about holdups has none.
pub spec fn has_holdups(books: Ledger) -> Bool {
  books.voyage.closed_at is none or books.voyage.closed_with_holdups
}

pub spec fn is_lying_at(books: Ledger, delivery: Delivery, minute: Int) -> Bool {
  has_holdups(books) and any entry in books.entries {
    is_stoppage_during(entry, minute)
      and entry.cause == some(:terminal)
      and entry.delivery_id == delivery.id
  }
}

pub spec fn is_held_up(books: Ledger, delivery: Delivery, minute: Int) -> Bool {
  has_started(books, delivery, minute) and is_lying_at(books, delivery, minute)
}

pub spec fn is_clock_running(books: Ledger, now: Moment, delivery: Delivery, minute: Int) -> Bool {
  if is_held_up(books, delivery, minute) { return true }
  has_started(books, delivery, minute)
    and if has_undelivered_cargo(books, delivery) {
      minute < minute_at(now)
    } else {
      any entry in books.entries {
        is_confirmed_for(entry, delivery) and entry.kind == :slip and minute < end_as_ruled(entry)
      }
    }
}

pub spec fn is_unloading(books: Ledger, delivery: Delivery, minute: Int) -> Bool {
  any entry in books.entries {
    is_confirmed_for(entry, delivery)
      and entry.kind == :slip
      and lasts_through_as_ruled(entry, minute)
  }
}

pub spec fn started_first(books: Ledger, one: Delivery, other: Delivery) -> Bool {
  any entry in books.entries {
    is_confirmed_for(entry, one) and not has_started(books, other, clock_start(books, entry))
  }
}

// A minute goes to the first of these groups that has a delivery whose clock runs.
pub spec fn group_of(books: Ledger, delivery: Delivery, minute: Int) -> Int {
  if is_unloading(books, delivery, minute) { return 1 }
  if is_held_up(books, delivery, minute) { 2 } else { 3 }
}

pub spec fn comes_before(books: Ledger, one: Delivery, other: Delivery, minute: Int) -> Bool {
  if group_of(books, one, minute) == group_of(books, other, minute) {
    started_first(books, one, other)
  } else {
    group_of(books, one, minute) < group_of(books, other, minute)
  }
}

// `holder` is a delivery's position in the contract, which settles a tie.
pub spec fn has_minute(books: Ledger, now: Moment, holder: Int, minute: Int) -> Bool {
  0 <= holder < books.deliveries.size
    and is_clock_running(books, now, books.deliveries[holder], minute)
    and every i, rival in books.deliveries {
      if is_clock_running(books, now, rival, minute) {
        not comes_before(books, rival, books.deliveries[holder], minute)
          and (i >= holder or comes_before(books, books.deliveries[holder], rival, minute))
      }
    }
}

// ## Whether a minute counts

pub spec fn terminal_of(books: Ledger, entry: Entry) -> Int? {
  books.deliveries[try books.deliveries.find_where(it => it.id == entry.delivery_id)].terminal_id
}

pub spec fn is_stoppage_during(entry: Entry, minute: Int) -> Bool {
  entry.cause is not none and entry.status != :withdrawn and lasts_through(entry, minute)
}

pub spec fn is_barge_delayed(books: Ledger, minute: Int) -> Bool {
  any entry in books.entries {
    is_stoppage_during(entry, minute) and entry.cause == some(:barge)
  }
}

pub spec fn is_stopped_at(
  books: Ledger,
  terminal_id: Int,
  minute: Int,
  fits: fn(Entry) -> Bool,
) -> Bool {
  any entry in books.entries {
    is_stoppage_during(entry, minute)
      and terminal_of(books, entry) == some(terminal_id)
      and fits(entry)
  }
}

// What a ruling leaves out of a stoppage that it upholds is conceded too.
pub spec fn is_conceded_at(stoppage: Entry, minute: Int) -> Bool {
  stoppage.status == :conceded
    or (stoppage.status is :pending | :confirmed and not lasts_through_as_ruled(stoppage, minute))
}

pub spec fn calendar_of(books: Ledger) -> Calendar {
  terms = books.voyage.terms.value
  Calendar { night: terms.night, rest_days: terms.rest_days, holidays: Set.of(terms.holidays) }
}

pub spec fn treatment_at(books: Ledger, terminal_id: Int, minute: Int) -> Treatment {
  (terms, free_time) = (books.voyage.terms.value, calendar_of(books))
  if is_barge_delayed(books, minute) { return :barge }
  if free_time.kind_of(minute) == :holiday { return :holiday }
  if free_time.kind_of(minute) == :night { return :night }
  if is_stopped_at(books, terminal_id, minute, it => is_conceded_at(it, minute)) {
    return :conceded
  }

  is_raining = is_stopped_at(
    books,
    terminal_id,
    minute,
    it => it.cause == some(:rain) and it.status is :pending | :confirmed,
  )
  if is_raining and not terms.rain_counts { return :rain }
  if is_stopped_at(books, terminal_id, minute, it => it.status == :disputed) {
    :disputed
  } else {
    :counted
  }
}

// ## What a delivery owes

pub spec fn is_booked(
  books: Ledger,
  now: Moment,
  holder: Int,
  treatment: Treatment,
  minute: Int,
) -> Bool {
  has_minute(books, now, holder, minute)
    and treatment_at(books, books.deliveries[holder].terminal_id, minute) == treatment
}

pub spec fn is_priced(books: Ledger, now: Moment, holder: Int, minute: Int) -> Bool {
  is_booked(books, now, holder, :counted, minute)
    or is_booked(books, now, holder, :disputed, minute)
}

pub spec fn is_priced_for_anyone(books: Ledger, now: Moment, minute: Int) -> Bool {
  any holder in 0..books.deliveries.size { is_priced(books, now, holder, minute) }
}

pub spec fn minutes_booked(books: Ledger, now: Moment, holder: Int, treatment: Treatment) -> Int {
  minutes.count(minute => is_booked(books, now, holder, treatment, minute))
}

// The price of the minutes beyond a delivery's share, less any part of a cent.
pub spec fn cost_of(books: Ledger, delivery: Delivery, used: Int) -> Int {
  max(used - delivery.allowed_minutes, 0) * books.voyage.terms.value.hourly_rate_cents / 60
}

pub spec fn is_owed(
  books: Ledger,
  now: Moment,
  holder: Int,
  agreed_cents: Int,
  disputed_cents: Int,
) -> Bool {
  counted = minutes_booked(books, now, holder, :counted)
  disputed = minutes_booked(books, now, holder, :disputed)
  0 <= holder < books.deliveries.size
    and agreed_cents == cost_of(books, books.deliveries[holder], counted)
    and agreed_cents + disputed_cents
      == cost_of(books, books.deliveries[holder], counted + disputed)
}

// ## Who relies on a stoppage

pub spec fn has_confirmed_slip(books: Ledger, delivery: Delivery) -> Bool {
  any entry in books.entries { is_confirmed_for(entry, delivery) and entry.kind == :slip }
}

// The delivery has a confirmed slip, and its terminal hasn't released the stoppage.
pub spec fn has_signed_with(books: Ledger, delivery: Delivery, stoppage: Entry) -> Bool {
  has_confirmed_slip(books, delivery)
    and not (stoppage.is_released and terminal_of(books, stoppage) == some(delivery.terminal_id))
}

pub spec fn applies_to(books: Ledger, stoppage: Entry, delivery: Delivery) -> Bool {
  stoppage.cause == some(:barge) or terminal_of(books, stoppage) == some(delivery.terminal_id)
}

pub spec fn is_on_a_signers_clock(books: Ledger, now: Moment, stoppage: Entry) -> Bool {
  any delivery in books.deliveries {
    applies_to(books, stoppage, delivery)
      and has_signed_with(books, delivery, stoppage)
      and any minute: Int {
        lasts_through(stoppage, minute) and is_clock_running(books, now, delivery, minute)
      }
  }
}

pub spec fn without(books: Ledger, entry: Entry) -> Ledger {
  Ledger { ..books, entries: books.entries.filter(it => it != entry) }
}

// A clock only asks of the lines whether one has undelivered cargo.
pub spec fn all_short(books: Ledger) -> Ledger { Ledger { ..books, lines: [] } }

pub spec fn would_gain(
  books: Ledger,
  now: Moment,
  stoppage: Entry,
  holder: Int,
  minute: Int,
) -> Bool {
  has_minute(without(books, stoppage), now, holder, minute)
    and not has_minute(books, now, holder, minute)
}

// A delivery has taken over the minutes, as ruled, of each confirmed, unreleased `terminal`
// stoppage on the delivery itself.
pub spec fn has_taken_over(books: Ledger, delivery: Delivery, minute: Int) -> Bool {
  any entry in books.entries {
    entry.delivery_id == delivery.id
      and entry.cause == some(:terminal)
      and entry.status == :confirmed
      and not entry.is_released
      and lasts_through_as_ruled(entry, minute)
  }
}

pub spec fn spares_a_signer(books: Ledger, now: Moment, stoppage: Entry) -> Bool {
  any holder, delivery in books.deliveries {
    has_signed_with(books, delivery, stoppage) and any minute: Int {
      would_gain(books, now, stoppage, holder, minute)
        and not has_taken_over(books, delivery, minute)
    }
  }
}

pub spec fn is_relied_on(books: Ledger, now: Moment, stoppage: Entry) -> Bool {
  if stoppage.cause == some(:terminal) {
    spares_a_signer(books, now, stoppage) or spares_a_signer(all_short(books), now, stoppage)
  } else {
    (stoppage.cause == some(:barge) or not books.voyage.terms.value.rain_counts)
      and is_on_a_signers_clock(books, now, stoppage)
  }
}

// ## Lemmas

pub proof fn priced_minutes(books: Ledger, now: Moment, holder: Int) {
  claim minutes_booked(books, now, holder, :counted) + minutes_booked(books, now, holder, :disputed)
    == minutes.count(minute => is_priced(books, now, holder, minute))
}

pub proof fn cost_grows(books: Ledger, delivery: Delivery, fewer: Int, more: Int) {
  require fewer <= more
  claim cost_of(books, delivery, fewer) <= cost_of(books, delivery, more)
}
