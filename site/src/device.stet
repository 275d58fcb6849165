// The device's clock, which the page trusts.
import locale
import time
import ./rules/deadlines { CentralTime }

// It's a port so that a test can set it, or have the device sleep.
pub port DeviceClock {
  now() -> Moment
}

pub data BrowserClock {}

pub BrowserClock is DeviceClock {
  fn now(self) -> Moment { Clock.now() }
}

// The device's own time zone plays no part.
pub fn central_time() -> CentralTime {
  now = DeviceClock.now()
  offset = locale.utc_offset(now, "America/Chicago") else panic("the browser has no time zones")
  of_day = time.time_of_day(now + offset)
  CentralTime { date: time.date(now + offset), hour: of_day.hour, minute: of_day.minute }
}
