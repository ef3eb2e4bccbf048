// Waiting time is counted in whole minutes.

pub const last_minute = 3_700_000_000  // in the year 9000

// Minutes since 1970 began, in UTC.
pub type Minute = Int where 0 <= it <= last_minute

// The minutes from `from` up to, but not including, `to`.
pub data Span { from: Minute, to: Minute } where from <= to

pub fn Span.size(self) -> Int { @to - @from }
pub fn Span.has(self, minute: Int) -> Bool { @from <= minute < @to }

pub spec fn is_in(spans: [Span], minute: Int) -> Bool {
  any span in spans { span.has(minute) }
}

// Returns a minute that's in both lists.
pub fn find_shared(ones: [Span], others: [Span]) -> Minute? {
  claim if result is some(shared) {
    is_in(ones, shared) and is_in(others, shared)
  } else {
    every minute: Int { not (is_in(ones, minute) and is_in(others, minute)) }
  }

  for one in ones {
    for other in others {
      from = max(one.from, other.from)
      if from < min(one.to, other.to) { return from }
    }
  }

  none
}

pub fn covers(spans: [Span], whole: Span) -> Bool {
  claim result == every minute in whole.from..whole.to { is_in(spans, minute) }

  var at = whole.from
  while at < whole.to {
    cover = spans.first_where(span => span.has(at)) else return false
    at = cover.to
  }

  true
}

// A time that a caller sends.
pub type WholeMinute = Moment where it.micros() % 60_000_000 == 0, "must be a whole minute"

// Returns the minute that a moment falls in. Requests are checked before their times get here.
pub fn minute_of(moment: Moment) -> Minute {
  Minute.of(moment.seconds().floor_div(60)) else panic("a time is between 1970 and 9000")
}

pub fn start_of(minute: Minute) -> Moment { Moment.from_seconds(minute * 60) }

// How many minutes there are, in all of time, that fit a description.
pub spec fn count(fits: fn(Int) -> Bool) -> Int { range_list(0, last_minute).count(fits) }

pub proof fn count_grows(fewer: fn(Int) -> Bool, more: fn(Int) -> Bool) {
  require every minute in 0..last_minute { not fewer(minute) or more(minute) }
  claim count(fewer) <= count(more)
}

pub proof fn counts_add(one: fn(Int) -> Bool, other: fn(Int) -> Bool, either: fn(Int) -> Bool) {
  require every minute in 0..last_minute {
    not (one(minute) and other(minute)) and either(minute) == (one(minute) or other(minute))
  }

  claim count(one) + count(other) == count(either)

  counts_add_in(range_list(0, last_minute), one, other, either)
}

proof fn counts_add_in(
  all: [Int],
  one: fn(Int) -> Bool,
  other: fn(Int) -> Bool,
  either: fn(Int) -> Bool,
) {
  require every it in all {
    not (one(it) and other(it)) and either(it) == (one(it) or other(it))
  }

  claim all.count(one) + all.count(other) == all.count(either)

  if all.size > 0 { counts_add_in(all[..all.size - 1], one, other, either) }
}
