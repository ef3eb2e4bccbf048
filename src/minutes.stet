// Waiting time is counted in whole minutes.

pub const last_minute = 3_700_000_000  // in the year 9000

// Minutes since 1970 began, in UTC.
pub type Minute = Int where 0 <= it <= last_minute

// The minutes from `from` up to, but not including, `to`.
pub data Span { from: Minute, to: Minute } where from <= to

pub fn Span.size(self) -> Int { @to - @from }
pub fn Span.has(self, minute: Int) -> Bool { @from <= minute < @to }

// A time that a caller sends.
pub type WholeMinute = Moment where it.micros() % 60_000_000 == 0, "must be a whole minute"

// Returns the minute that a moment falls in. Requests are checked before their times get here.
pub fn minute_of(moment: Moment) -> Minute {
  Minute.of(moment.seconds().floor_div(60)) else panic("a time is between 1970 and 9000")
}

pub fn start_of(minute: Minute) -> Moment { Moment.from_seconds(minute * 60) }

// How many minutes there are, in all of time, that fit a description.
pub spec fn count(fits: fn(Int) -> Bool) -> Int { range_list(0, last_minute).count(fits) }
