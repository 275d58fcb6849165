// Which of a gas day's cycles have closed at a given time.
import time
import ./cycle { Cycle }

must not panic

// What a clock shows in US Central time, to the minute. Daylight saving skips and repeats only
// hours of the night, when no cycle is due, so these can be compared as they are.
pub data CentralTime { date: time.Date, hour: time.Hour, minute: time.MinuteOrSecond }

pub fn CentralTime.is_after(self, other: CentralTime) -> Bool {
  @date > other.date or @date == other.date and (@hour, @minute) > (other.hour, other.minute)
}

// A cycle is due this many days before the gas day's date, at this time on a 24-hour clock.
pub data Deadline { days_early: Int, hour: time.Hour, minute: time.MinuteOrSecond = 0 }

pub table deadline(cycle: Cycle) -> Deadline {
  :timely     => Deadline { days_early: 1, hour: 13 }
  :evening    => Deadline { days_early: 1, hour: 18 }
  :intraday_1 => Deadline { days_early: 0, hour: 10 }
  :intraday_2 => Deadline { days_early: 0, hour: 14, minute: 30 }
  :intraday_3 => Deadline { days_early: 0, hour: 19 }
}

// A cycle is closed from its due time exactly.
pub fn has_closed(date: time.Date, cycle: Cycle, now: CentralTime) -> Bool {
  due = deadline(cycle)
  days_left = time.days_between(now.date, date)
  days_left < due.days_early
    or days_left == due.days_early and (now.hour, now.minute) >= (due.hour, due.minute)
}

pub fn is_day_closed(date: time.Date, now: CentralTime) -> Bool {
  claim result == every cycle: Cycle { has_closed(date, cycle, now) }

  has_closed(date, :intraday_3, now)
}

// The first cycle that's still open. A day that has closed stays in its last.
pub fn cycle_at(date: time.Date, now: CentralTime) -> Cycle {
  claim every cycle: Cycle {
    has_closed(date, cycle, now) == (result.is_after(cycle) or is_day_closed(date, now))
  }

  Cycle.all.first_where(cycle => not has_closed(date, cycle, now)) else :intraday_3
}

// The gas day that a first visit or starting over opens, unless the calendar has run out.
pub fn first_date(now: CentralTime) -> time.Date? {
  claim result == now.date.plus_days(if now.hour < 18 { 1 } else { 2 })

  tomorrow = try now.date.plus_days(1)
  if has_closed(tomorrow, :evening, now) { now.date.plus_days(2) } else { tomorrow }
}

// The gas day that Next day starts. There's none once the calendar has run out.
pub fn next_date(shown: time.Date, now: CentralTime) -> time.Date? {
  // It can still be filed for, and it skips no day that can.
  claim if result is some(date) { date > shown and not is_day_closed(date, now) }
  claim every open: time.Date {
    if open > shown and not is_day_closed(open, now) { result is some(date) and date <= open }
  }

  following = try shown.plus_days(1)
  soonest = if is_day_closed(now.date, now) { try now.date.plus_days(1) } else { now.date }
  if following > soonest { following } else { soonest }
}

pub const most_days_ahead = 7

// Whether a day that isn't kept yet could be started now.
pub fn is_in_reach(date: time.Date, now: CentralTime) -> Bool {
  // It's today until 7 pm, or one of the seven days after.
  spec ahead = time.days_between(now.date, date)
  claim result == (1 <= ahead <= 7 or ahead == 0 and now.hour < 19)

  not is_day_closed(date, now) and time.days_between(now.date, date) <= most_days_ahead
}

pub proof fn time_never_reopens_a_cycle(
  date: time.Date,
  cycle: Cycle,
  earlier: CentralTime,
  later: CentralTime,
) {
  claim if later.is_after(earlier) and has_closed(date, cycle, earlier) {
    has_closed(date, cycle, later)
  }
}
