// Why a withdrawn stoppage moves only its own time.
part of guarantees

proof fn withdrawal_moves_no_cargo(books: Ledger, stoppage: Entry) {
  require stoppage.kind == :stoppage
  claim every it in books.deliveries {
    rules.has_undelivered_cargo(rules.without(books, stoppage), it)
      == rules.has_undelivered_cargo(books, it)
  }
}

proof fn withdrawal_moves_no_clock(
  books: Ledger,
  now: Moment,
  stoppage: Entry,
  holder: Int,
  minute: Int,
) {
  require stoppage.kind == :stoppage
  require stoppage.cause != some(:terminal) or not rules.lasts_through(stoppage, minute)

  spec later = rules.without(books, stoppage)
  claim rules.has_minute(books, now, holder, minute) == rules.has_minute(later, now, holder, minute)

  alike.same_holder(books, now, later, now, holder, minute)
}

spec fn frees(books: Ledger, stoppage: Entry, delivery: Delivery, minute: Int) -> Bool {
  stoppage.cause != some(:terminal)
    and (is_barges_delay(stoppage) or not books.voyage.terms.value.rain_counts)
    and rules.applies_to(books, stoppage, delivery)
    and rules.lasts_through(stoppage, minute)
}

// The stoppage keeps a minute from a delivery that hasn't taken it over, or frees one on its clock.
spec fn needs(books: Ledger, now: Moment, stoppage: Entry, holder: Int, minute: Int) -> Bool {
  delivery = books.deliveries.get(holder) else return false
  if stoppage.cause == some(:terminal) {
    rules.would_gain(books, now, stoppage, holder, minute)
      and not has_taken_over_from(books, delivery, stoppage, minute)
  } else {
    frees(books, stoppage, delivery, minute)
      and rules.is_clock_running(books, now, delivery, minute)
  }
}

proof fn needless_stoppage_saves_no_minute(
  books: Ledger,
  now: Moment,
  stoppage: Entry,
  holder: Size,
  minute: Int,
) {
  require could_be_withdrawn(stoppage), holder < books.deliveries.size
  require rules.has_signed_with(books, books.deliveries[holder], stoppage)
  require not needs(books, now, stoppage, holder, minute)

  spec later = rules.without(books, stoppage)
  spec delivery = books.deliveries[holder]
  claim has_taken_over_from(books, delivery, stoppage, minute)
    or is_priced_only_as_before(books, later, now, holder, minute)

  if stoppage.cause != some(:terminal) {
    withdrawal_moves_no_clock(books, now, stoppage, holder, minute)
  }

  // At a terminal that hasn't released it, a stoppage that could be withdrawn is unanswered.
  if not frees(books, stoppage, delivery, minute) {
    alike.same_terminals(books, later)
    alike.same_treatment(books, later, delivery.terminal_id, minute)
  }
}

proof fn needless_stoppage_saves_nothing(
  books: Ledger,
  now: Moment,
  stoppage: Entry,
  holder: Size,
) {
  require could_be_withdrawn(stoppage)
  require holder < books.deliveries.size,
    rules.has_signed_with(books, books.deliveries[holder], stoppage)
  require every minute: Int { not needs(books, now, stoppage, holder, minute) }

  spec later = rules.without(books, stoppage)
  claim gains_only_what_it_took_over(books, now, stoppage, holder)
  claim if not has_taken_over_any_of(books, books.deliveries[holder], stoppage) {
    every treatment: Treatment {
      if treatment is :counted | :disputed {
        rules.minutes_booked(later, now, holder, treatment)
          <= rules.minutes_booked(books, now, holder, treatment)
      }
    }
  }

  prove every minute: Int {
    has_taken_over_from(books, books.deliveries[holder], stoppage, minute)
      or is_priced_only_as_before(books, later, now, holder, minute)
  } by {
    needless_stoppage_saves_no_minute(books, now, stoppage, holder, minute)
  }

  if not has_taken_over_any_of(books, books.deliveries[holder], stoppage) {
    totals_dont_grow(books, later, now, holder, :counted)
    totals_dont_grow(books, later, now, holder, :disputed)
  }
}

proof fn totals_dont_grow(
  before: Ledger,
  later: Ledger,
  now: Moment,
  holder: Int,
  treatment: Treatment,
) {
  require treatment is :counted | :disputed,
    every minute: Int { is_priced_only_as_before(before, later, now, holder, minute) }
  claim rules.minutes_booked(later, now, holder, treatment)
    <= rules.minutes_booked(before, now, holder, treatment)

  minutes.count_grows(
    minute => rules.is_booked(later, now, holder, treatment, minute),
    minute => rules.is_booked(before, now, holder, treatment, minute),
  )
}

// With all cargo short, each clock is at its shortest, and the deliveries rank as they did.
proof fn shortages_only_stop_clocks(books: Ledger, short: Ledger, now: Moment, minute: Int) {
  require is_detour(books, short), short.lines.is_empty(), minute < rules.minute_at(now)
  claim every it in books.deliveries {
    if rules.is_clock_running(short, now, it, minute) {
      rules.is_clock_running(books, now, it, minute)
    } else {
      not rules.is_held_up(books, it, minute)
        and (rules.has_undelivered_cargo(books, it)
          or not rules.is_clock_running(books, now, it, minute))
    }
  }

  claim every one in books.deliveries {
    every other in books.deliveries {
      rules.comes_before(books, one, other, minute) == rules.comes_before(short, one, other, minute)
    }
  }

  alike.same_order(books, short, minute)
}

// A delivery loses a minute to a stoppage only if one that's held up then comes before it.
proof fn only_a_holdup_takes_a_minute(
  books: Ledger,
  now: Moment,
  stoppage: Entry,
  holder: Size,
  minute: Int,
) {
  require stoppage.kind == :stoppage
  require rules.has_minute(rules.without(books, stoppage), now, holder, minute)
  claim rules.is_clock_running(books, now, books.deliveries[holder], minute)
  claim every i, rival in books.deliveries {
    if rules.is_clock_running(books, now, rival, minute)
        and not rules.is_held_up(books, rival, minute) {
      not rules.comes_before(books, rival, books.deliveries[holder], minute)
        and (i >= holder or rules.comes_before(books, books.deliveries[holder], rival, minute))
    }
  }

  spec later = rules.without(books, stoppage)
  withdrawal_moves_no_cargo(books, stoppage)
  prove every it in books.deliveries {
    rules.is_held_up(books, it, minute)
      or rules.is_clock_running(books, now, it, minute)
        == rules.is_clock_running(later, now, it, minute)
  }

  prove every it in books.deliveries {
    rules.group_of(books, it, minute) <= rules.group_of(later, it, minute)
      and (rules.is_held_up(books, it, minute)
        or rules.group_of(books, it, minute) == rules.group_of(later, it, minute))
  }

  alike.same_starts(books, later)
}

proof fn all_short_shows_every_gain(
  books: Ledger,
  short: Ledger,
  now: Moment,
  stoppage: Entry,
  holder: Size,
  minute: Int,
) {
  require is_detour(books, short), short.lines.is_empty(), minute < rules.minute_at(now)
  require stoppage.kind == :stoppage, rules.would_gain(books, now, stoppage, holder, minute)
  require not rules.has_undelivered_cargo(books, books.deliveries[holder])
  claim rules.would_gain(short, now, stoppage, holder, minute)

  spec later = rules.without(books, stoppage)
  withdrawal_moves_no_cargo(books, stoppage)
  only_a_holdup_takes_a_minute(books, now, stoppage, holder, minute)
  prove rules.has_minute(rules.without(short, stoppage), now, holder, minute) by {
    shortages_only_stop_clocks(later, rules.without(short, stoppage), now, minute)
  }

  shortages_only_stop_clocks(books, short, now, minute)
}

proof fn detour_hides_no_need(
  books: Ledger,
  detour: Ledger,
  now: Moment,
  stoppage: Entry,
  holder: Size,
  minute: Int,
) {
  require is_detour(books, detour), not rules.is_relied_on(detour, now, stoppage)
  require stoppage.kind == :stoppage, rules.end_of(stoppage) <= rules.minute_at(now)
  require holder < books.deliveries.size,
    rules.has_signed_with(books, books.deliveries[holder], stoppage),
    not rules.has_undelivered_cargo(books, books.deliveries[holder])
  claim not needs(books, now, stoppage, holder, minute)

  spec short = rules.all_short(detour)
  if not rules.lasts_through(stoppage, minute) {
    withdrawal_moves_no_clock(books, now, stoppage, holder, minute)
  } else if stoppage.cause != some(:terminal) {
    shortages_only_stop_clocks(books, short, now, minute)
    shortages_only_stop_clocks(detour, short, now, minute)
  } else if rules.would_gain(books, now, stoppage, holder, minute) {
    all_short_shows_every_gain(books, short, now, stoppage, holder, minute)
    prove rules.has_taken_over(short, books.deliveries[holder], minute)
  }
}

proof fn owner_is_the_only_gainer(books: Ledger, now: Moment, wrong: Entry, owner: Size) {
  require books.voyage.closed_at is none, is_misplaced(books, wrong, owner)
  require wrong.cause == some(:terminal), rules.end_of(wrong) <= rules.minute_at(now)
  claim every holder, delivery in books.deliveries {
    every minute: Int {
      not rules.would_gain(books, now, wrong, holder, minute)
        or rules.has_taken_over(books, delivery, minute)
    }
  } by {
    spec later = rules.without(books, wrong)
    if not rules.lasts_through(wrong, minute) {
      withdrawal_moves_no_clock(books, now, wrong, holder, minute)
    } else if holder != owner and rules.has_minute(later, now, holder, minute) {
      // The owner is held up, so only a delivery that's being unloaded can come before it.
      prove rules.is_unloading(later, delivery, minute)
      unloading_beats_a_holdup(books, now, wrong, holder, minute)
    }
  }
}

proof fn unloading_beats_a_holdup(
  books: Ledger,
  now: Moment,
  stoppage: Entry,
  holder: Size,
  minute: Int,
) {
  require stoppage.kind == :stoppage, minute < rules.minute_at(now)
  require rules.has_minute(rules.without(books, stoppage), now, holder, minute)
  require rules.is_unloading(rules.without(books, stoppage), books.deliveries[holder], minute)
  claim rules.has_minute(books, now, holder, minute)

  spec later = rules.without(books, stoppage)
  prove every it in books.deliveries {
    not rules.is_unloading(books, it, minute)
      or (rules.is_clock_running(books, now, it, minute)
        and rules.is_clock_running(later, now, it, minute))
  }

  alike.same_starts(books, later)
}
