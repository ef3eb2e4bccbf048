// Why adding up stretches gives the same totals as counting minutes.
part of timesheet

proof fn count_is_steady(from: Int, to: Int, fits: fn(Int) -> Bool, answer: Bool) {
  require from <= to, every minute in from..to { fits(minute) == answer }
  claim range_list(from, to).count(fits) == if answer { to - from } else { 0 }
}

proof fn total_is_count(
  sheet: [Stretch],
  from: Int,
  to: Int,
  holder: Int,
  treatment: Treatment,
  fits: fn(Int) -> Bool,
) {
  require runs_from(sheet, from, to)
  require every stretch in sheet {
    every minute in stretch.span.from..stretch.span.to {
      fits(minute) == stretch.is_booked(holder, treatment)
    }
  }

  claim from <= to and total(sheet, holder, treatment) == range_list(from, to).count(fits)

  if sheet.last() is some(last) {
    total_is_count(sheet[..sheet.size - 1], from, last.span.from, holder, treatment, fits)
    count_is_steady(last.span.from, to, fits, last.is_booked(holder, treatment))
  }
}

proof fn totals_are_counts(
  facts: Facts,
  free_time: Calendar,
  sheet: [Stretch],
  stay: Span,
  holder: Int,
  treatment: Treatment,
) {
  require runs_from(sheet, stay.from, stay.to)
  require every wait in facts.waits { is_within(wait, stay) }
  require every stretch in sheet {
    every minute in stretch.span.from..stretch.span.to {
      is_booked_right(facts, stretch.booking, free_time.kind_of(minute), minute)
    }
  }

  claim total(sheet, holder, treatment)
    == minutes.count(minute => facts.is_booked(free_time, holder, treatment, minute))

  total_is_count(
    sheet,
    stay.from,
    stay.to,
    holder,
    treatment,
    minute => facts.is_booked(free_time, holder, treatment, minute),
  )
  count_is_steady(
    0,
    stay.from,
    minute => facts.is_booked(free_time, holder, treatment, minute),
    false,
  )
  count_is_steady(
    stay.to,
    minutes.last_minute,
    minute => facts.is_booked(free_time, holder, treatment, minute),
    false,
  )
}

proof fn has_every_minute(sheet: [Stretch], from: Int, to: Int) {
  require runs_from(sheet, from, to)
  claim every minute in from..to {
    any stretch in sheet { stretch.span.has(minute) }
  }

  if sheet.last() is some(last) {
    has_every_minute(sheet[..sheet.size - 1], from, last.span.from)
  }
}
