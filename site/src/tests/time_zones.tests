// These run on the browser's own clock, from a time in UTC.
import clock { FakeClock }
import test_tabs { BrowserTab, css, open_blank_tab, wait }
import time
import ../steps { current_cycle }

with test_tabs, Clock = FakeClock()

fn first_visit(utc: Str, zone: Str) -> BrowserTab {
  Clock.ms = (time.parse(utc) else panic("that's no time")).ms()
  tab = open_blank_tab()
  tab.set_time_zone(zone)
  tab.visit("/")
  tab
}

test "an open page closes Timely at 1 pm Central to the millisecond, in summer and winter" {
  // The third and the fifth are the days on which the clocks change.
  start = each(
    "2027-03-01T18:59:48.500Z",
    "2027-03-13T18:59:48.500Z",
    "2027-03-14T17:59:48.500Z",
    "2027-11-06T17:59:48.500Z",
    "2027-11-07T18:59:48.500Z",
  )
  tab = first_visit(start, "UTC")
  wait(11_499ms)
  expect current_cycle(tab) == "Timely"
  wait(1ms)
  expect current_cycle(tab) == "Evening"
}

test "a device in another time zone opens tomorrow by Central time, and closes Timely by it" {
  (start, date) = each(
    ("2027-03-01T18:00:00Z", "Tuesday, March 2, 2027"),
    ("2027-03-15T17:00:00Z", "Tuesday, March 16, 2027"),
  )
  tab = first_visit(start, each("Asia/Tokyo", "Pacific/Honolulu"))
  expect tab.is_visible("For the gas day of {date}")
  expect tab.has_text(css(".closing"), "Timely closes at 1 pm Central on Monday")
  wait(1h - 1s)
  expect current_cycle(tab) == "Timely"
  wait(1s)
  expect current_cycle(tab) == "Evening"
}
