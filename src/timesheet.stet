// Decides, for each minute of a voyage's unloading, whose it is and whether it counts.
part proofs/timesheet

import json { Json }
import sql { Row }
import ./calendar { Calendar, Period, PeriodKind }
import ./minutes { Minute, Span }

// The time that one delivery keeps the barge. Its clock runs for `span`, which has its unloadings,
// and during its holdups, which may come later. A holdup is the part of a `terminal` stoppage on
// that delivery from when its clock had started.
pub data Wait { terminal_id: Int, span: Span, unloadings: List<Span>, holdups: List<Span> }

pub type Cause = barge | rain | terminal
pub Cause is Json
pub Cause is Row

// An unanswered stoppage is undisputed. One is conceded when the skipper has given up its time, or
// a ruling has rejected it.
pub type StoppageStatus = undisputed | disputed | conceded

// `as_ruled` is all of the span, unless a ruling has narrowed the stoppage and so conceded the
// rest.
pub data Stoppage {
  terminal_id: Int,
  span: Span,
  as_ruled: Span,
  cause: Cause,
  status: StoppageStatus,
}

pub fn Stoppage.status_at(self, minute: Int) -> StoppageStatus {
  if @status == :undisputed and not @as_ruled.has(minute) { :conceded } else { @status }
}

// There's a wait for each delivery, in the contract's order.
pub data Facts { waits: List<Wait>, stoppages: List<Stoppage>, rain_counts: Bool }

// Only counted time is in the agreed claim. Disputed time is priced beside it, and the rest is
// free.
pub type Treatment = counted | disputed | barge | holiday | night | conceded | rain
pub Treatment is Json

// The position of the wait that has the time, and what becomes of it.
pub data Booking { holder: Size, treatment: Treatment }

// A stretch has no booking if no delivery is keeping the barge, as when it sails between terminals.
pub data Stretch { span: Span, booking: Booking? }

// ## Whose a minute is

pub fn Wait.is_unloading(self, minute: Int) -> Bool { @unloadings.any(span => span.has(minute)) }

pub fn Wait.is_held_up(self, minute: Int) -> Bool { @holdups.any(span => span.has(minute)) }
pub spec fn Wait.has(self, minute: Int) -> Bool { @span.has(minute) or @is_held_up(minute) }

pub fn Wait.runs_during(self, span: Span) -> Bool {
  claim result == any minute: Int { span.has(minute) and @has(minute) }

  shared = minutes.find_shared([span], @holdups + [@span])
  prove if shared is some(minute) { span.has(minute) and @has(minute) }
  shared is not none
}

// Being unloaded comes first, then a holdup, and then having kept the barge for longer.
pub spec fn Wait.outranks(self, other: Wait, minute: Int) -> Bool {
  if @is_unloading(minute) != other.is_unloading(minute) { return @is_unloading(minute) }
  if not @is_unloading(minute) and @is_held_up(minute) != other.is_held_up(minute) {
    return @is_held_up(minute)
  }

  @span.from < other.span.from
}

pub spec fn is_holder(waits: [Wait], holder: Int, minute: Int) -> Bool {
  0 <= holder < waits.size and waits[holder].has(minute) and every i in 0..waits.size {
    if waits[i].has(minute) {
      not waits[i].outranks(waits[holder], minute)
        and (i >= holder or waits[holder].outranks(waits[i], minute))
    }
  }
}

// The higher rank gets the minute. A wait has none if its clock isn't running.
fn Wait.rank_at(self, minute: Int) -> Int? {
  is_held_up = @is_held_up(minute)
  if not is_held_up and not @span.has(minute) { return none }
  if @is_unloading(minute) { 2 } else if is_held_up { 1 } else { 0 }
}

fn holder_at(waits: [Wait], minute: Minute) -> Size? {
  claim if result is some(holder) {
    is_holder(waits, holder, minute)
  } else {
    every wait in waits { not wait.has(minute) }
  }

  // The leader's rank is worked out once, and not again for each rival.
  var best: Size? = none
  var best_rank = 0
  for i, wait in waits {
    invariant if best is some(holder) {
      is_holder(waits[..i], holder, minute) and waits[holder].rank_at(minute) == some(best_rank)
    } else {
      every j in 0..i { not waits[j].has(minute) }
    }

    rank = wait.rank_at(minute) else continue
    if best is some(holder) {
      is_earlier = wait.span.from < waits[holder].span.from
      wins = if rank == best_rank { is_earlier } else { rank > best_rank }
      if not wins { continue }
    }

    best = i
    best_rank = rank
  }

  best
}

// ## Whether a minute counts

// The barge's own delay holds up everyone. Any other stoppage is a matter for one terminal.
fn Stoppage.covers(self, terminal_id: Int, minute: Int) -> Bool {
  @span.has(minute) and (@cause == :barge or @terminal_id == terminal_id)
}

spec fn Facts.is_stopped(self, terminal_id: Int, minute: Int, fits: fn(Stoppage) -> Bool) -> Bool {
  any stoppage in @stoppages { stoppage.covers(terminal_id, minute) and fits(stoppage) }
}

// Time that's free for any reason isn't in dispute, since nothing would be owed for it either way.
pub spec fn Facts.due_treatment(
  self,
  terminal_id: Int,
  kind: PeriodKind,
  minute: Int,
) -> Treatment {
  if @is_stopped(terminal_id, minute, it => it.cause == :barge) { return :barge }
  if kind == :holiday { return :holiday }
  if kind == :night { return :night }
  if @is_stopped(terminal_id, minute, it => it.status_at(minute) == :conceded) { return :conceded }

  is_raining = @is_stopped(
    terminal_id,
    minute,
    it => it.cause == :rain and it.status_at(minute) == :undisputed,
  )
  if is_raining and not @rain_counts { return :rain }
  if @is_stopped(terminal_id, minute, it => it.status_at(minute) == :disputed) {
    :disputed
  } else {
    :counted
  }
}

// This goes through the stoppages just once, since that's most of the work of a large statement.
fn Facts.treatment_at(self, terminal_id: Int, kind: PeriodKind, minute: Int) -> Treatment {
  claim result == @due_treatment(terminal_id, kind, minute)

  // Other proofs only use the claim above. These two are independent checks of it. They say when a
  // minute is counted or disputed, without going through `due_treatment`'s list of reasons.
  claim (result == :counted)
    == (kind == :working and every stoppage in @stoppages {
      if stoppage.span.has(minute) {
        stoppage.cause != :barge
          and if stoppage.terminal_id == terminal_id {
            stoppage.status_at(minute) == :undisputed and (stoppage.cause != :rain or @rain_counts)
          }
      }
    })

  claim if result == :disputed {
    kind == :working and any stoppage in @stoppages {
      stoppage.span.has(minute)
        and stoppage.terminal_id == terminal_id
        and stoppage.status == :disputed
    }
  }

  var is_conceded = false, is_raining = false, is_disputed = false
  for stoppage in @stoppages {
    if not stoppage.covers(terminal_id, minute) { continue }
    if stoppage.cause == :barge { return :barge }
    match stoppage.status_at(minute) {
      :conceded => is_conceded = true
      :disputed => is_disputed = true
      :undisputed => if stoppage.cause == :rain { is_raining = true }
    }
  }

  if kind == :holiday { return :holiday }
  if kind == :night { return :night }
  if is_conceded { return :conceded }
  if is_raining and not @rain_counts { return :rain }
  if is_disputed { :disputed } else { :counted }
}

// ## Stretches
// Nothing changes between one start or end and the next, so a stretch is booked by its first
// minute.

spec fn has_no_edge(span: Span, from: Int, to: Int) -> Bool {
  not from < span.from < to and not from < span.to < to
}

spec fn is_steady(wait: Wait, from: Int, to: Int) -> Bool {
  has_no_edge(wait.span, from, to)
    and (every span in wait.unloadings { has_no_edge(span, from, to) })
    and every span in wait.holdups { has_no_edge(span, from, to) }
}

spec fn Stoppage.is_steady(self, from: Int, to: Int) -> Bool {
  has_no_edge(@span, from, to) and (not @span.has(from) or has_no_edge(@as_ruled, from, to))
}

fn first_edge(span: Span, after: Minute, limit: Minute) -> Minute {
  if after < span.from < limit {
    span.from
  } else if after < span.to < limit {
    span.to
  } else {
    limit
  }
}

fn Wait.next_edge(self, after: Minute, limit: Minute) -> Minute {
  require after < limit
  claim after < result <= limit and is_steady(self, after, result)

  var next = first_edge(@span, after, limit)
  for span in @unloadings { next = first_edge(span, after, next) }
  for span in @holdups { next = first_edge(span, after, next) }
  next
}

fn next_edge_of(waits: [Wait], after: Minute, limit: Minute) -> Minute {
  require after < limit
  claim after < result <= limit and every wait in waits { is_steady(wait, after, result) }

  var next = limit
  for wait in waits { next = wait.next_edge(after, next) }
  next
}

fn Facts.next_edge(self, after: Minute, limit: Minute) -> Minute {
  require after < limit
  claim after < result <= limit
  claim every wait in @waits { is_steady(wait, after, result) }
  claim every stoppage in @stoppages { stoppage.is_steady(after, result) }

  var next = next_edge_of(@waits, after, limit)
  for stoppage in @stoppages {
    next = first_edge(stoppage.span, after, next)
    if stoppage.span.has(after) { next = first_edge(stoppage.as_ruled, after, next) }
  }

  next
}

spec fn is_booked_right(facts: Facts, booking: Booking?, kind: PeriodKind, minute: Int) -> Bool {
  if booking is some(booked) {
    is_holder(facts.waits, booked.holder, minute)
      and booked.treatment
        == facts.due_treatment(facts.waits[booked.holder].terminal_id, kind, minute)
  } else {
    every wait in facts.waits { not wait.has(minute) }
  }
}

fn Facts.stretch_from(self, from: Minute, period: Period) -> Stretch {
  require period.span.has(from)
  claim result.span.from == from and from < result.span.to <= period.span.to
  claim every minute in from..result.span.to {
    is_booked_right(self, result.booking, period.kind, minute)
  }

  span = Span { from, to: @next_edge(from, period.span.to) }
  holder = holder_at(@waits, from) else return Stretch { span, booking: none }
  treatment = @treatment_at(@waits[holder].terminal_id, period.kind, from)
  Stretch { span, booking: Booking { holder, treatment } }
}

pub spec fn are_in_order(stretches: [Stretch]) -> Bool {
  every j in 0..stretches.size {
    every i in 0..j { stretches[i].span.to <= stretches[j].span.from }
  }
}

spec fn follows_the_rules(facts: Facts, stretch: Stretch, period: Period) -> Bool {
  every minute in stretch.span.from..stretch.span.to {
    period.span.has(minute) and is_booked_right(facts, stretch.booking, period.kind, minute)
  }
}

// Each stretch begins where the one before it ends, and together they run from `from` to `to`.
spec fn runs_from(stretches: [Stretch], from: Int, to: Int) -> Bool {
  last = stretches.last() else return from == to
  last.span.to == to and runs_from(stretches[..stretches.size - 1], from, last.span.from)
}

// Books every minute of the periods.
fn Facts.stretches(self, periods: [Period]) -> List<Stretch> {
  proved require calendar.are_consecutive(periods)

  // No minute is in two stretches, and none is lost.
  claim are_in_order(result)
  claim if periods.last() is some(last) { runs_from(result, periods[0].span.from, last.span.to) }
  claim if periods.is_empty() { result.is_empty() }

  claim every stretch in result {
    any period in periods { follows_the_rules(self, stretch, period) }
  }

  var stretches = List<Stretch>()
  for i, period in periods {
    invariant if i == 0 {
      stretches.is_empty()
    } else {
      runs_from(stretches, periods[0].span.from, periods[i - 1].span.to)
    }

    var at = period.span.from
    while at < period.span.to {
      invariant period.span.from <= at <= period.span.to and are_in_order(stretches)
      invariant every stretch in stretches {
        any it in periods { follows_the_rules(self, stretch, it) }
      }

      stretch = @stretch_from(at, period)
      at = stretch.span.to
      stretches.push(stretch)
    }
  }

  stretches
}

// ## Time that changes hands

pub data Gain { holder: Size, span: Span }

pub spec fn has_gain(gains: [Gain], holder: Int, minute: Int) -> Bool {
  any gain in gains { gain.holder == holder and gain.span.has(minute) }
}

// Returns the time that each wait has in `later` and didn't have in `before`, even if it's free.
pub fn gains(before: [Wait], later: [Wait]) -> List<Gain> {
  claim every gain in result { gain.holder < later.size }
  claim every holder: Int {
    every minute: Int {
      has_gain(result, holder, minute)
        == (is_holder(later, holder, minute) and not is_holder(before, holder, minute))
    }
  }

  var found = List<Gain>()
  var at: Minute = 0
  while at < minutes.last_minute {
    invariant every holder: Int {
      every minute: Int {
        has_gain(found, holder, minute)
          == (minute < at
            and is_holder(later, holder, minute)
            and not is_holder(before, holder, minute))
      }
    }

    next = next_edge_of(later, at, next_edge_of(before, at, minutes.last_minute))
    if holder_at(later, at) is some(holder) and holder_at(before, at) != some(holder) {
      found.push(Gain { holder, span: Span { from: at, to: next } })
    }

    at = next
  }

  found
}

// ## Totals

pub spec fn Facts.is_booked(
  self,
  free_time: Calendar,
  holder: Int,
  treatment: Treatment,
  minute: Int,
) -> Bool {
  is_holder(@waits, holder, minute)
    and @due_treatment(@waits[holder].terminal_id, free_time.kind_of(minute), minute) == treatment
}

pub spec fn Stretch.is_booked(self, holder: Int, treatment: Treatment) -> Bool {
  @booking is some(booking) and booking.holder == holder and booking.treatment == treatment
}

pub spec fn has_booking(sheet: [Stretch], holder: Int, treatment: Treatment, minute: Int) -> Bool {
  any stretch in sheet {
    stretch.span.has(minute) and stretch.is_booked(holder, treatment)
  }
}

pub spec fn total(sheet: [Stretch], holder: Int, treatment: Treatment) -> Int {
  sheet.sum(it => if it.is_booked(holder, treatment) { it.span.size() } else { 0 })
}

spec fn is_within(wait: Wait, stay: Span) -> Bool {
  every minute: Int { not wait.has(minute) or stay.has(minute) }
}

// Returns the time from the start of the first wait to the end of the last.
fn Facts.stay(self) -> Span {
  claim every wait in @waits { is_within(wait, result) }

  spans = (@waits.map(wait => wait.span) + @waits.flat_map(wait => wait.holdups)).filter(
    span => span.size() > 0
  )
  from = spans.map(span => span.from).min() else 0
  Span { from, to: spans.map(span => span.to).max() else from }
}

// Books every minute in which a delivery keeps the barge.
pub fn Facts.sheet(self, free_time: Calendar) -> List<Stretch> {
  // Each total is the number of minutes, in all of time, that the rules put there.
  claim every holder in 0..@waits.size {
    every treatment: Treatment {
      total(result, holder, treatment)
        == minutes.count(minute => @is_booked(free_time, holder, treatment, minute))
    }
  }

  // Each minute is in a stretch that's booked by those rules.
  claim are_in_order(result)
  claim every holder in 0..@waits.size {
    every minute: Int {
      every treatment: Treatment {
        has_booking(result, holder, treatment, minute)
          == @is_booked(free_time, holder, treatment, minute)
      }
    }
  }

  stay = @stay()
  sheet = @stretches(free_time.periods(stay))
  proof has_every_minute(sheet, stay.from, stay.to)
  prove every stretch in sheet {
    every minute in stretch.span.from..stretch.span.to {
      is_booked_right(self, stretch.booking, free_time.kind_of(minute), minute)
    }
  }

  prove every holder in 0..@waits.size {
    every treatment: Treatment {
      total(sheet, holder, treatment)
        == minutes.count(minute => @is_booked(free_time, holder, treatment, minute))
    }
  } by {
    totals_are_counts(self, free_time, sheet, stay, holder, treatment)
  }

  sheet
}
