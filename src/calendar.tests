fn minute(text: Str) -> Minute {
  minutes.minute_of(time.parse(text) else panic("that's a time"))
}

fn night(from: Int, to: Int) -> Night {
  Night {
    from: TimeOfDay.from_ms_since_midnight(from * 60_000),
    to: TimeOfDay.from_ms_since_midnight(to * 60_000),
  }
}

fn Calendar.total(self, kind: PeriodKind, from: Str, to: Str) -> Int {
  periods = @periods(Span { from: minute(from), to: minute(to) })
  periods.filter(period => period.kind == kind).sum(period => period.span.size())
}

test "a night is an hour shorter or longer when the clocks change" {
  calendar = Calendar { night: night(18 * 60, 6 * 60), rest_days: [], holidays: Set() }
  expect calendar.total(:night, "2027-03-20T12:00:00Z", "2027-03-21T12:00:00Z") == 12 * 60
  expect calendar.total(:night, "2027-03-27T12:00:00Z", "2027-03-28T12:00:00Z") == 11 * 60
  expect calendar.total(:night, "2027-10-30T12:00:00Z", "2027-10-31T12:00:00Z") == 13 * 60
}

test "a holiday runs from one Dutch midnight to the next" {
  kings_day = Date { year: 2027, month: 4, day: 27 }
  calendar = Calendar { night: none, rest_days: [:sunday], holidays: Set.of([kings_day]) }
  expect calendar.total(:holiday, "2027-04-26T00:00:00Z", "2027-04-26T22:01:00Z") == 1
  expect calendar.total(:holiday, "2027-04-27T21:59:00Z", "2027-04-30T00:00:00Z") == 1
  expect calendar.total(:holiday, "2027-03-27T00:00:00Z", "2027-03-30T00:00:00Z") == 23 * 60
}

type MinuteOfDay = Int where 0 <= it < 1440
type Offset = Int where 0 <= it < 3 * 1440

// The model knows the two clock changes of 2027, and asks about one minute at a time.
test "each minute has the kind that its wall clock gives" (
  dusk: MinuteOfDay,
  dawn: MinuteOfDay,
  rest_day: Weekday,
  start: Offset,
  is_spring: Bool,
) {
  (summer, winter) = (minute("2027-03-28T01:00:00Z"), minute("2027-10-31T01:00:00Z"))
  from = (if is_spring { summer } else { winter }) - start
  calendar = Calendar {
    night: if dusk == dawn { none } else { night(dusk, dawn) },
    rest_days: [rest_day],
    holidays: Set(),
  }

  var at = from
  for period in calendar.periods(Span { from, to: from + 3 * 1440 }) {
    expect period.span.from == at
    while at < period.span.to {
      wall = at + if summer <= at < winter { 120 } else { 60 }
      weekday = Weekday.all[(wall / 1440 + 3) % 7]  // 1970 began on a Thursday.
      is_night = (wall - dusk) % 1440 < (dawn - dusk + 1440) % 1440
      expected: PeriodKind = if weekday == rest_day {
        :holiday
      } else if is_night {
        :night
      } else {
        :working
      }

      expect period.kind == expected
      at += 1
    }
  }

  expect at == from + 3 * 1440
}
