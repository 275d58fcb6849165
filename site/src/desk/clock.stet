// The time in this tab, and the time that each day has reached. The clock saves nothing, so it
// can't race another tab, fill the storage or replace a lost day.
import ../device
import ../rules/cycle { Cycle }
import ../rules/days { Days }
import ../rules/deadlines { CentralTime, is_day_closed }
import ../rules/saved { DayId, Saved }

pub var now = device.central_time()

// The time that each day had reached before the clock was set back.
var reached = Map<DayId, CentralTime>()

// Setting the clock back doesn't turn this back.
pub fn time_for(id: DayId) -> CentralTime {
  if @reached.get(id) is some(latest) and latest.is_after(@now) { latest } else { @now }
}

// The cycle that a day is in, or none once it has closed.
pub fn open_cycle(saved: Saved) -> Cycle? {
  its_time = time_for(saved.id())
  if is_day_closed(saved.day.date, its_time) { none } else { saved.day.as_of(its_time).cycle }
}

internal fn set(reading: CentralTime, days: Days) {
  if @now.is_after(reading) {
    @reached = Map.of(days.kept, saved => (saved.id(), time_for(saved.id())))
  }

  @now = reading
}
