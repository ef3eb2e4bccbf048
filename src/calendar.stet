// A contract's nights and holidays, by the clock on a Dutch wall.
import json { Json }
import sql { Row }
import time { Date, TimeOfDay }
import tzdata
import zone { LocalTime, Zone }
import ./minutes { Minute, Span }

pub type WallTime = TimeOfDay where it.second == 0 and it.ms == 0, "must be a whole minute"

// If `to` is the earlier time, the night runs through midnight.
pub data Night { from: WallTime, to: WallTime } where from != to, "can't end when it begins"
pub Night is Json

pub type Weekday = monday | tuesday | wednesday | thursday | friday | saturday | sunday
pub Weekday is Json
pub Weekday is Row

// The time that a contract doesn't count. A rest day is a holiday that comes every week.
pub data Calendar { night: Night?, rest_days: List<Weekday>, holidays: Set<Date> }

pub type PeriodKind = working | night | holiday
pub data Period { span: Span, kind: PeriodKind }

const minutes_in_a_day = 24 * 60
const dutch: Zone = tzdata.load("Europe/Amsterdam") else panic("the time zone is built in")

// What a Dutch wall clock shows, as seconds since it showed the start of 1970.
spec fn wall_seconds(minute: Int) -> Int {
  if not 0 <= minute <= minutes.last_minute { return 0 }
  minute * 60 + dutch.offset_at(Moment.from_seconds(minute * 60)).seconds
}

// The contract's rule for one minute. It shares none of the functions below.
pub spec fn Calendar.kind_of(self, minute: Int) -> PeriodKind {
  day = wall_seconds(minute).floor_div(86_400)
  weekday = (day + 3).floor_mod(7)  // 1970 began on a Thursday.
  if @rest_days.any(it => Int(it) == weekday) or @holidays.has(time.date_of_epoch_day(day)) {
    return :holiday
  }

  night = @night else return :working
  at = wall_seconds(minute).floor_mod(86_400) / 60
  dusk = night.from.hour * 60 + night.from.minute
  dawn = night.to.hour * 60 + night.to.minute
  if (at - dusk).floor_mod(1440) < (dawn - dusk).floor_mod(1440) { :night } else { :working }
}

fn since_midnight(wall: TimeOfDay) -> Int { wall.hour * 60 + wall.minute }

fn Night.has(self, wall: TimeOfDay) -> Bool {
  (from, to, at) = (since_midnight(@from), since_midnight(@to), since_midnight(wall))
  if from < to { from <= at < to } else { at >= from or at < to }
}

fn Calendar.kind_at(self, local: LocalTime) -> PeriodKind {
  is_rest_day = @rest_days.any(day => Int(day) + 1 == local.date.weekday())
  if is_rest_day or @holidays.has(local.date) { return :holiday }
  if @night is some(night) and night.has(local.time) { :night } else { :working }
}

// Returns how many minutes it is until the next midnight, or the next start or end of a night.
fn Calendar.minutes_to_next_edge(self, wall: TimeOfDay) -> Int {
  claim result >= 1

  at = since_midnight(wall)
  var next = minutes_in_a_day
  if @night is some(night) {
    for edge in [since_midnight(night.from), since_midnight(night.to)] {
      if at < edge < next { next = edge }
    }
  }

  next - at
}

// Returns the period that begins at `from`. It also ends where the clocks change, since the wall
// clock jumps there.
fn Calendar.period_from(self, from: Minute, limit: Minute) -> Period {
  require from < limit
  claim result.span.from == from and from < result.span.to <= limit
  claim every minute in from..result.span.to { @kind_of(minute) == result.kind }

  moment = minutes.start_of(from)
  local = dutch.to_local(moment)
  var to = min(from + @minutes_to_next_edge(local.time), limit)
  if dutch.next_change(moment) is some(change) {
    changes_at = change.micros().ceil_div(60_000_000)
    if from < changes_at < to { to = changes_at }
  }

  Period { span: Span { from, to }, kind: @kind_at(local) }
}

// Each period begins where the one before it ends.
pub spec fn are_consecutive(periods: [Period]) -> Bool {
  every i in 1..periods.size { periods[i - 1].span.to == periods[i].span.from }
}

// Cuts a span into periods, each of one kind.
pub fn Calendar.periods(self, span: Span) -> List<Period> {
  claim are_consecutive(result)
  claim result.sum(period => period.span.size()) == span.size()
  claim if result.size > 0 {
    result[0].span.from == span.from and result[result.size - 1].span.to == span.to
  }

  claim every period in result {
    every minute in period.span.from..period.span.to { @kind_of(minute) == period.kind }
  }

  var periods = List<Period>(), at = span.from
  while at < span.to {
    invariant if periods.last() is some(last) { last.span.to == at }

    period = @period_from(at, span.to)
    at = period.span.to
    periods.push(period)
  }

  periods
}
