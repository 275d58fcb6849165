// A clock for the page's tests to set. A file that uses it needs `with DeviceClock = TestClock {}`.
import test_tabs { BrowserTab, wait }
import ./steps { open_filed }

// It stands still until it's set.
pub shared type TestClock { pub moment: Moment = Moment.epoch() }

pub TestClock is DeviceClock {
  fn now(self) -> Moment { @moment }
}

with DeviceClock = TestClock {}

// A time on a day of March 2027, by Central standard time, which lasts until the 14th. The 1st is a
// Monday.
pub fn march_at(day: Int, hour_and_minute: Str) -> Moment {
  time.parse("2027-03-{day.zero_pad(2)}T{hour_and_minute}:00-06:00") else panic("that's no time")
}

// 9 am on the last of 40 days from March 2, by when daylight saving has begun.
pub const april_10 = march_at(31, "08:00") + 240h

// No timer runs meanwhile, so an open page misses the time, as it does while the device sleeps.
pub fn set_clock(to: Moment) { DeviceClock.moment = to }

// Sets the clock, and waits for long enough that an open page reads it.
pub fn wait_until(moment: Moment) {
  set_clock(moment)
  wait(5s)
}

// Mends the example and files it at 9 am on Monday, March 1, for Tuesday.
pub fn file_on_monday() -> BrowserTab {
  set_clock(march_at(1, "09:00"))
  open_filed()
}
