// All that's recorded about one voyage, and what follows from it.
part proofs/ledger

import json { Json }
import server/db { Tx }
import server/row_ids { Id }
import ./access { Party, Voyages }
import ./calendar { Calendar }
import ./entries { Entry }
import ./minutes { Minute, Span, minute_of }
import ./pricing { Price, Tally }
import ./rules
import ./runs { Run }
import ./timesheet { Facts, StoppageStatus, Stoppage, Treatment, Wait }
import ./voyages { Delivery, Line, Voyage }

pub data Ledger {
  voyage: Voyage,
  deliveries: List<Delivery>,
  lines: List<Line>,
  entries: List<Entry>,
}

// Careful: this has every terminal's deliveries, whoever the party is.
pub fn load(edit tx: Tx, party: Party, id: Id<Voyages>) -> Ledger {
  rows = access.whole_voyage(party, id)
  Ledger {
    voyage: voyages.find(edit tx, party, id),
    deliveries: tx.all<Delivery>("select * from {rows.deliveries} order by id"),
    lines: tx.all<Line>("select * from {rows.lines} order by id"),
    // Any order gives the same timesheet, but this one is the fastest to search.
    entries: tx.all<Entry>(
      "select * from {rows.entries} where status <> 'withdrawn' order by starts_at"
    ),
  }
}

// ## Cargo

// An unconfirmed slip is unanswered or disputed.
pub data Balance is Json { unloaded_kg: Int, unconfirmed_kg: Int, shortage_kg: Int, aboard_kg: Int }

pub fn Ledger.balance(self, line: Line) -> Balance {
  claim result.unloaded_kg == rules.confirmed_kg(@entries, line)
    and result.shortage_kg == line.shortage_kg
  claim result.unloaded_kg + result.unconfirmed_kg + result.shortage_kg + result.aboard_kg
    == line.loaded_kg
  claim result.unloaded_kg + result.unconfirmed_kg == rules.entered_kg(@entries, line)

  var unloaded_kg = 0, unconfirmed_kg = 0
  for entry in @entries {
    if entry.line_id != some(line.id) { continue }
    kg = entry.kg_as_ruled() else panic("an entry that has a line is a slip, with a weight")
    match entry.status {
      :confirmed => unloaded_kg += kg
      :pending | :disputed => unconfirmed_kg += kg
      :conceded | :withdrawn => {}
    }
  }

  aboard_kg = line.loaded_kg - unloaded_kg - unconfirmed_kg - line.shortage_kg
  Balance { unloaded_kg, unconfirmed_kg, shortage_kg: line.shortage_kg, aboard_kg }
}

// Cargo is undelivered until a terminal has confirmed its slip, or it's recorded as a shortage.
fn Balance.undelivered_kg(self) -> Int { @aboard_kg + @unconfirmed_kg }

// ## Time

pub fn span_of(entry: Entry) -> Span {
  Span { from: minute_of(entry.starts_at), to: minute_of(entry.ends_at) }
}

pub fn span_as_ruled(entry: Entry) -> Span {
  Span { from: minute_of(entry.start_as_ruled()), to: minute_of(entry.end_as_ruled()) }
}

// The clock starts when the notice period ends, or when unloading begins if that's sooner. It runs
// until now if any cargo is undelivered, and otherwise until the last unloading ended. Only
// confirmed notices and slips give it a time.
pub fn Ledger.wait_for(self, delivery: Delivery, now: Moment) -> Wait {
  claim @is_wait_for(result, delivery, now)
  claim result.unloadings.is_empty() != rules.has_confirmed_slip(self, delivery)

  var starts = List<Minute>(), unloadings = List<Span>()
  for at, entry in @entries {
    invariant every start in starts {
      any it in @entries {
        rules.is_confirmed_for(it, delivery) and rules.clock_start(self, it) == start
      }
    }

    invariant every it in @entries[..at] {
      if rules.is_confirmed_for(it, delivery) {
        any start in starts { start == rules.clock_start(self, it) }
      }
    }

    invariant every span in unloadings {
      any it in @entries {
        rules.is_confirmed_for(it, delivery)
          and it.kind == :slip
          and rules.start_as_ruled(it) == span.from
          and rules.end_as_ruled(it) == span.to
      }
    }

    invariant every it in @entries[..at] {
      if rules.is_confirmed_for(it, delivery) and it.kind == :slip {
        any span in unloadings {
          rules.start_as_ruled(it) == span.from and rules.end_as_ruled(it) == span.to
        }
      }
    }

    if entry.delivery_id != delivery.id or entry.status != :confirmed { continue }
    span = span_as_ruled(entry)
    match entry.kind {
      :notice => starts.push(span.from + @voyage.terms.value.notice_hours * 60)
      :slip => {
        starts.push(span.from)
        unloadings.push(span)
      }
      :stoppage => {}
    }
  }

  from = starts.min() else minute_of(now)
  is_running =
    @lines.any(line => line.delivery_id == delivery.id and @balance(line).undelivered_kg() > 0)
  end = if is_running { minute_of(now) } else { unloadings.map(span => span.to).max() else from }

  Wait {
    terminal_id: delivery.terminal_id,
    span: Span { from, to: max(from, end) },  // The notice period may not have ended yet.
    unloadings,
    holdups: if starts.is_empty() { [] } else { @holdups_of(delivery, from) },
  }
}

// A terminal's stoppage shows where the barge lay, whatever its answer.
fn Ledger.holdups_of(self, delivery: Delivery, clock_start: Minute) -> List<Span> {
  claim every minute: Int {
    minutes.is_in(result, minute)
      == (clock_start <= minute and rules.is_lying_at(self, delivery, minute))
  }

  if not @voyage.has_holdups() { return [] }
  var holdups = List<Span>()
  for entry in @entries {
    if entry.delivery_id != delivery.id or entry.cause != some(:terminal) { continue }
    span = span_of(entry)
    if entry.status != :withdrawn and clock_start < span.to {
      holdups.push(Span { from: max(span.from, clock_start), to: span.to })
    }
  }

  holdups
}

// A stoppage takes effect as soon as it's entered, without waiting for the terminal's answer.
fn stoppage_status(status: entries.Status) -> StoppageStatus? {
  match status {
    :pending | :confirmed => :undisputed
    :disputed => :disputed
    :conceded => :conceded
    :withdrawn => none
  }
}

pub fn Ledger.terminal_of(self, entry: Entry) -> Int {
  @deliveries.first_where(it => it.id == entry.delivery_id)?.terminal_id
    else panic("a voyage's entries are for its deliveries")
}

pub fn Ledger.facts(self, now: Moment) -> Facts {
  claim @has_facts(result, now)

  var stoppages = List<Stoppage>()
  for at, entry in @entries {
    invariant every stoppage in stoppages {
      any it in @entries { @is_stoppage_for(stoppage, it) }
    }

    invariant every it in @entries[..at] {
      if it.cause is not none and it.status != :withdrawn {
        any stoppage in stoppages { @is_stoppage_for(stoppage, it) }
      }
    }

    cause = entry.cause else continue
    status = stoppage_status(entry.status) else continue
    stoppages.push(Stoppage {
      terminal_id: @terminal_of(entry),
      span: span_of(entry),
      as_ruled: span_as_ruled(entry),
      cause,
      status,
    })
  }

  Facts {
    waits: @deliveries.map(delivery => @wait_for(delivery, now)),
    stoppages,
    rain_counts: @voyage.terms.value.rain_counts,
  }
}

// One delivery's part of the timesheet, and what it owes.
pub data Reckoning { delivery: Delivery, runs: List<Run>, used: Tally, price: Price }

pub spec fn Ledger.has_runs(self, shown: [Run], holder: Int, now: Moment) -> Bool {
  runs.are_joined(shown) and every minute: Int {
    every treatment: Treatment {
      runs.has_minute(shown, treatment, minute)
        == rules.is_booked(self, now, holder, treatment, minute)
    }
  }
}

pub spec fn Ledger.is_reckoning_for(self, it: Reckoning, holder: Int, now: Moment) -> Bool {
  rules.is_owed(self, now, holder, it.price.agreed_cents, it.price.disputed_cents)
    and it.delivery == @deliveries[holder]
    and it.price.excess_minutes == max(it.used.counted - it.delivery.allowed_minutes, 0)
    and every treatment: Treatment {
      it.used.under(treatment) == rules.minutes_booked(self, now, holder, treatment)
    }
}

pub fn Ledger.reckon(self, now: Moment) -> List<Reckoning> {
  claim result.size == @deliveries.size
  claim every holder, reckoning in result { @is_reckoning_for(reckoning, holder, now) }
  claim every holder, reckoning in result { @has_runs(reckoning.runs, holder, now) }

  (terms, facts) = (@voyage.terms.value, @facts(now))
  free_time = Calendar {
    night: terms.night,
    rest_days: terms.rest_days,
    holidays: Set.of(terms.holidays),
  }

  sheet = facts.sheet(free_time)

  var reckonings = List<Reckoning>()
  for holder, delivery in @deliveries {
    stretches = sheet.filter(stretch => stretch.booking?.holder == some(holder))
    used = pricing.tally(stretches, holder)
    prove every treatment: Treatment {
      used.under(treatment) == rules.minutes_booked(self, now, holder, treatment)
    } by {
      counts_agree(self, facts, free_time, now, holder, treatment)
    }

    shown = runs.of(sheet, holder)
    prove @has_runs(shown, holder, now) by { bookings_agree(self, facts, free_time, now, holder) }

    price = pricing.price(used, delivery.allowed_minutes, terms.hourly_rate_cents)
    reckonings.push(Reckoning { delivery, runs: shown, used, price })
  }

  reckonings
}
