// Which day is opened by Next day, by starting over and by a first visit. Times are US Central.
import test_tabs { css, open_tab }
import ../device { DeviceClock, TestClock, file_on_monday, march_at, set_clock, wait_until }
import ../steps { day, lakeport, notices, revise, saved_days }

with test_tabs, DeviceClock = TestClock {}

test "on Thursday morning, Next day starts Thursday, and its draft can be filed" {
  tab = file_on_monday()
  set_clock(march_at(4, "09:00"))
  tab.reload()
  revise(tab, "19,000")
  tab.click("Next day")
  expect tab.is_visible("Start the request for Thursday, March 4, 2027, in Intraday 1?")
  tab.click("Start")
  expect day(tab) == "Thursday, March 4, 2027: Intraday 1"
  expect tab.count(css(".flowed")) == 0 and tab.value("Quantity for {lakeport}") == "19,000"
  tab.click("Review it for filing")
  tab.click("File this request")
  expect tab.texts(css(".filing"))
    == ["No. 1, Intraday 1 62,500 Dth for the day, in effect from 2 pm"]
  tab.click("Next day")
  expect tab.is_visible("Start the request for Friday, March 5, 2027, in Timely?")
}

test "Next day offers the earliest day that's open, in the clock's cycle, even after a sleep" {
  tab = file_on_monday()
  (moment, date, cycle) = each(
    (march_at(2, "13:00"), "Wednesday, March 3, 2027", "Evening"),
    (march_at(4, "18:59"), "Thursday, March 4, 2027", "Intraday 3"),
    (march_at(4, "19:00"), "Friday, March 5, 2027", "Intraday 1"),
  )
  set_clock(moment)
  tab.click("Next day")
  expect tab.is_visible("Start the request for {date}, in {cycle}?")
  tab.click("Start")
  expect day(tab) == "{date}: {cycle}"

  // That cycle was agreed to, so it outlasts a clock that's set back.
  set_clock(march_at(1, "09:00"))
  tab.reload()
  expect day(tab) == "{date}: {cycle}"
}

const wrong_date = "That's no longer the day to start, so nothing was done. Try again. ×"

test "a Start question that's left open starts its day in the clock's cycle, unless that has closed" {
  tab = file_on_monday()
  filed = saved_days(tab)
  wait_until(march_at(4, "09:00"))
  tab.click("Next day")
  has_closed = each(false, true)
  set_clock(march_at(4, if has_closed { "19:00" } else { "10:00" }))
  tab.click("Start")
  if has_closed {
    expect saved_days(tab) == filed and notices(tab).first() == wrong_date
  } else {
    expect day(tab) == "Thursday, March 4, 2027: Intraday 2"
  }
}

test "starting over on Monday evening doesn't reopen Tuesday, which has gas locked in" {
  tab = file_on_monday()
  wait_until(march_at(1, "19:00"))
  for label in ["How it works", "Start with the example", "Start over"] { tab.click(label) }
  expect day(tab) == "Wednesday, March 3, 2027: Timely"
}

test "starting over and a first visit open tomorrow, or from 6 pm the day after" {
  tab = file_on_monday()
  (moment, erased, date, cycle) = each(
    (march_at(1, "17:59"), "for Tuesday, March 2, 2027", "Tuesday, March 2, 2027", "Evening"),
    (march_at(1, "18:00"), "Nothing", "Wednesday, March 3, 2027", "Timely"),
    (march_at(2, "00:00"), "Nothing", "Wednesday, March 3, 2027", "Timely"),
  )
  set_clock(moment)
  for label in ["How it works", "Start with an empty form"] { tab.click(label) }
  expect tab.has_text(css("dialog"), "{erased} will be erased, and the gas day will be {date}.")
  tab.click("Start over")
  expect day(tab) == "{date}: {cycle}" and day(open_tab("/", browser: "new")) == day(tab)
}

test "a question about starting over that's left open past 6 pm erases nothing" {
  tab = file_on_monday()
  filed = saved_days(tab)
  wait_until(march_at(1, "17:59"))
  for label in ["How it works", "Start with the example"] { tab.click(label) }
  set_clock(march_at(1, "18:00"))
  tab.click("Start over")
  expect saved_days(tab) == filed and notices(tab).first() == wrong_date
}

test "once a clock that ran far ahead is put right, starting over goes by the right time" {
  tab = file_on_monday()
  wait_until(march_at(13, "09:00"))
  wait_until(march_at(1, "09:00"))
  for label in ["How it works", "Start with the example", "Start over"] { tab.click(label) }
  expect day(tab) == "Tuesday, March 2, 2027: Timely"
}
