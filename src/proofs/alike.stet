// When two ledgers give a delivery the same minutes, treat those alike, and so come to the same
// price. Each promise about a change to a voyage shows that it meets these lemmas' conditions.
import ../entries { Entry }
import ../ledger { Ledger, Reckoning }
import ../minutes
import ../rules
import ../runs
import ../timesheet { Treatment }

// ## Whose a minute is

spec fn has_confirmed_entries_of(one: Ledger, other: Ledger) -> Bool {
  every it in one.entries {
    it.kind == :stoppage or it.status != :confirmed or other.entries.has(it)
  }
}

// They have the same contract, and the same confirmed notices and slips.
pub spec fn start_alike(one: Ledger, other: Ledger) -> Bool {
  one.voyage.terms.value == other.voyage.terms.value
    and one.deliveries == other.deliveries
    and has_confirmed_entries_of(one, other)
    and has_confirmed_entries_of(other, one)
}

pub spec fn lie_alike(one: Ledger, other: Ledger, minute: Int) -> Bool {
  every it in one.deliveries {
    rules.is_lying_at(one, it, minute) == rules.is_lying_at(other, it, minute)
  }
}

pub proof fn same_starts(one: Ledger, other: Ledger) {
  require start_alike(one, other)
  claim every first in one.deliveries {
    every second in one.deliveries {
      rules.started_first(one, first, second) == rules.started_first(other, first, second)
    }
  }
}

pub proof fn same_order(one: Ledger, other: Ledger, minute: Int) {
  require start_alike(one, other), lie_alike(one, other, minute)
  claim every first in one.deliveries {
    every second in one.deliveries {
      rules.comes_before(one, first, second, minute)
        == rules.comes_before(other, first, second, minute)
    }
  }

  prove every it in one.deliveries {
    rules.group_of(one, it, minute) == rules.group_of(other, it, minute)
  }

  same_starts(one, other)
}

pub proof fn same_holder(
  one: Ledger,
  then: Moment,
  other: Ledger,
  now: Moment,
  holder: Int,
  minute: Int,
) {
  require start_alike(one, other), lie_alike(one, other, minute)

  // Only a clock with undelivered cargo depends on when it's read.
  require every it in one.deliveries {
    rules.has_undelivered_cargo(one, it) == rules.has_undelivered_cargo(other, it)
      and (then == now or not rules.has_undelivered_cargo(one, it))
  }

  claim rules.has_minute(one, then, holder, minute) == rules.has_minute(other, now, holder, minute)

  prove every it in one.deliveries {
    rules.is_clock_running(one, then, it, minute) == rules.is_clock_running(other, now, it, minute)
  }

  same_order(one, other, minute)
}

// ## Whether a minute counts

// The entry is a stoppage at the terminal, which frees the minute or puts it in dispute.
spec fn bears_on(books: Ledger, entry: Entry, terminal_id: Int, minute: Int) -> Bool {
  rules.is_stoppage_during(entry, minute)
    and rules.terminal_of(books, entry) == some(terminal_id)
    and (entry.status == :disputed
      or rules.is_conceded_at(entry, minute)
      or (entry.cause == some(:rain) and not books.voyage.terms.value.rain_counts))
}

spec fn has_stoppages_of(one: Ledger, other: Ledger, terminal_id: Int, minute: Int) -> Bool {
  every it in one.entries {
    if bears_on(one, it, terminal_id, minute) {
      other.entries.has(it) and rules.terminal_of(other, it) == some(terminal_id)
    }
  }
}

pub proof fn same_terminals(one: Ledger, other: Ledger) {
  require one.deliveries == other.deliveries
  claim every it: Entry { rules.terminal_of(one, it) == rules.terminal_of(other, it) }
}

pub proof fn same_treatment(one: Ledger, other: Ledger, terminal_id: Int, minute: Int) {
  require one.voyage.terms.value == other.voyage.terms.value
  require rules.is_barge_delayed(one, minute) == rules.is_barge_delayed(other, minute)
  require has_stoppages_of(one, other, terminal_id, minute),
    has_stoppages_of(other, one, terminal_id, minute)
  claim rules.treatment_at(one, terminal_id, minute)
    == rules.treatment_at(other, terminal_id, minute)
}

// ## Totals and prices

pub proof fn same_total(
  one: Ledger,
  then: Moment,
  i: Int,
  other: Ledger,
  now: Moment,
  j: Int,
  treatment: Treatment,
) {
  require every minute in 0..minutes.last_minute {
    rules.is_booked(one, then, i, treatment, minute)
      == rules.is_booked(other, now, j, treatment, minute)
  }

  claim rules.minutes_booked(one, then, i, treatment)
    == rules.minutes_booked(other, now, j, treatment)

  count_same(
    range_list(0, minutes.last_minute),
    minute => rules.is_booked(one, then, i, treatment, minute),
    minute => rules.is_booked(other, now, j, treatment, minute),
  )
}

// Two ledgers that book a delivery's minutes alike give it the same timesheet and price.
pub proof fn same_reckoning(
  one: Ledger,
  i: Int,
  first: Reckoning,
  other: Ledger,
  j: Int,
  second: Reckoning,
  now: Moment,
) {
  require one.is_reckoning_for(first, i, now), one.has_runs(first.runs, i, now)
  require other.is_reckoning_for(second, j, now), other.has_runs(second.runs, j, now)
  require first.delivery == second.delivery, one.voyage.terms.value == other.voyage.terms.value
  require every minute: Int {
    every treatment: Treatment {
      rules.is_booked(one, now, i, treatment, minute)
        == rules.is_booked(other, now, j, treatment, minute)
    }
  }

  claim first == second

  runs.minutes_decide_runs(first.runs, second.runs)
  prove every treatment: Treatment {
    rules.minutes_booked(one, now, i, treatment) == rules.minutes_booked(other, now, j, treatment)
  } by {
    same_total(one, now, i, other, now, j, treatment)
  }
}
