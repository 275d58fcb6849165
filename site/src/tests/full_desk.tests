// The desk at its limits: 40 days of 100 deliveries, each filed five times.
import json
import test_tabs { css, open_tab }
import ../device { DeviceClock, TestClock, march_at, set_clock }
import ../rules/helpers { march, monday_morning, revised, sound_request }
import ../rules/saved { DayId }
import ../steps { choose, enter, fairview, filings, fill, saved_days, take_back }

with test_tabs, DeviceClock = TestClock {}

// March 2, as it's stored.
fn full_day() -> Text {
  var day = saved.started(DayId { date: march(2), serial: 0 }, monday_morning, sound_request())
  fill(edit day, 100, 10)
  for quantity in 1..=5 {
    request = revised(day.draft, 100, it => it.quantity = quantity)
    day.revise(request)
    expect day.file(day.seen(), request, monday_morning) succeeds
  }

  json.encode(day)
}

test "on a full desk, an entry or taking back writes just its own day, and the download has every day" {
  set_time_limit(240s)
  set_clock(march_at(31, "09:00"))
  (tab, text) = (open_tab("/"), full_day())
  for date in march(2).through(march(41)) {
    tab.store(:unsent, "day/{date}", text.replace("2027-03-02", "{date}"), is_heard: false)
  }

  tab.reload()
  before = saved_days(tab)
  choose(tab, "Apr 10")
  enter(tab, "Quantity for {fairview}", "5,000")
  take_back(tab, 5)
  expect filings(tab).size == 4
  after = saved_days(tab)
  expect after.keys().filter(key => after.get(key) != before.get(key)) == ["day/2027-04-10"]
  expect tab.count(css(".alert")) == 0
  tab.click("Download all days")
  expect tab.downloads()[0].text().lines().size == 1 + 40 * 100
}
