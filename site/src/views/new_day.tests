// Times are US Central, in 2027.
import test_tabs { BrowserTab, css, open_tab }
import ../device {
  DeviceClock, TestClock, april_10, file_on_monday, march_at, set_clock, wait_until,
}
import ../steps {
  choose, day, enter, listed, notices, open_with_days, problems, saved_days, start_day,
  start_next_day,
}

with test_tabs, DeviceClock = TestClock {}

fn choices(tab: BrowserTab) -> Text {
  tab.texts(css("dialog label:first-of-type option"))
    .map(date => date.split(',').list()[1].replace(" March ", ""))
    .join(" ")
}

fn warnings(tab: BrowserTab) -> List<Text> { tab.texts(css("dialog .alert")) }

test "a day starts from the shown day's draft, or from a filing that came before a cut" {
  tab = file_on_monday()
  wait_until(march_at(2, "11:00"))
  tab.click("Trial cutback")
  enter(tab, "could carry only", "26,000")
  for label in ["Apply this cut to my request", "Review and file", "File this revision"] {
    tab.click(label)
  }

  (source, elk_river, total) = each(
    ("The draft for Mar 2", "4,500", "46,700"),
    ("No. 1 for Mar 2: Timely, 61,500 Dth", "12,000", "61,500"),
    ("No. 2 for Mar 2: Intraday 2, 46,700 Dth", "4,500", "46,700"),
  )
  before = saved_days(tab)
  tab.click("Next day")
  tab.type("Copy its draft from", source)
  tab.click("Start")
  expect day(tab) == "Wednesday, March 3, 2027: Timely"
  expect tab.value("Quantity for Elk River Power from Antelope Plant") == elk_river
  expect tab.texts(css(".ledger dd"))[2..] == [total, "0"] and problems(tab) == []
  expect listed(tab)[0].starts_with("Tuesday, Mar 2 On file 46,700 Dth")
  expect before.all((key, text) => saved_days(tab).get(key) == text)
}

test "today can be started, under a warning that nothing will count as flowed" {
  set_clock(march_at(1, "11:00"))
  tab = open_tab("/")
  expect day(tab) == "Tuesday, March 2, 2027: Timely"
  tab.click("Start a day")
  expect choices(tab) == "1 3 4 5 6 7 8" and warnings(tab) == []
  expect tab.is_visible("Start the request for Wednesday, March 3, 2027, in Timely?")
  tab.type("Gas day", "Monday, March 1, 2027")
  expect tab.is_visible("Start the request for Monday, March 1, 2027, in Intraday 2?")
  expect warnings(tab).size == 1 and warnings(tab)[0].contains("nothing will count as flowed")
  tab.click("Start")
  tab.reload()
  expect day(tab) == "Monday, March 1, 2027: Intraday 2" and tab.count(css(".flowed")) == 0
  expect tab.texts(css(".day strong")) == ["Monday, Mar 1", "Tuesday, Mar 2"]
}

test "from 7 pm, today isn't offered" {
  set_clock(march_at(1, "11:00"))
  tab = open_tab("/")
  set_clock(march_at(1, "19:00"))
  tab.click("Start a day")
  expect choices(tab) == "3 4 5 6 7 8"
}

test "the list's tomorrow offers to start it, and the open question warns once Evening closes" {
  tab = file_on_monday()
  wait_until(march_at(2, "17:59"))
  choose(tab, "Mar 3")
  expect tab.is_visible("Start the request for Wednesday, March 3, 2027, in Evening?")
  expect warnings(tab) == []
  wait_until(march_at(2, "18:00"))
  expect tab.is_visible("Start the request for Wednesday, March 3, 2027, in Intraday 1?")
  expect warnings(tab).size == 1
}

test "beyond the seven days, Next day starts nothing and says why" {
  tab = file_on_monday()
  start_day(tab, "Monday, March 8, 2027")
  before = saved_days(tab)
  tab.click("Next day")
  expect tab.count(css("dialog")) == 0 and saved_days(tab) == before
  expect notices(tab)
    == ["Tuesday, March 9, 2027 can't be started yet, since it's more than 7 days after today. ×"]
}

test "Start a day says so if there's none left to start" {
  set_clock(march_at(2, "09:00"))
  tab = open_with_days(8)
  tab.click("Start a day")
  expect notices(tab) == ["Every open day up to 7 days after today is already started. ×"]
}

fn kept(tab: BrowserTab) -> Text {
  keys = saved_days(tab).keys().sorted()
  "{keys.size} from {keys[0]} to {keys[keys.size - 1]}"
}

test "a 41st day drops the earliest, once the question has named it" {
  set_time_limit(120s)
  set_clock(april_10)
  tab = open_with_days(40)
  before = saved_days(tab)
  tab.click("Next day")
  expect tab.is_visible("Start the request for Sunday, April 11, 2027, in Timely?")
  expect tab.has_text(css("dialog .alert"), "Tuesday, March 2, 2027 will be dropped")
  tab.click("Cancel")
  expect saved_days(tab) == before
  start_next_day(tab)
  expect kept(tab) == "40 from day/2027-03-03 to day/2027-04-11"

  // Starting over can open a 41st too.
  wait_until(april_10 + 9h)
  for label in ["How it works", "Start with the example"] { tab.click(label) }
  expect tab.has_text(css("dialog"), "the filings for Wednesday, March 3, 2027 will be erased")
  tab.click("Start over")
  expect kept(tab) == "40 from day/2027-03-04 to day/2027-04-12"
}

test "time alone drops no day" {
  set_clock(april_10)
  tab = open_with_days(40)
  before = saved_days(tab)
  set_clock(april_10 + 24h * 52)
  tab.reload()
  expect saved_days(tab) == before and tab.is_visible("39 earlier days")
}
