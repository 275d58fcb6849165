// A shipper who files for tomorrow while today is still open. Times are US Central, in 2027.
import test_tabs { BrowserTab, css, open_tab }
import ../device { DeviceClock, TestClock, file_on_monday, march_at, set_clock, wait_until }
import ../steps {
  choose, day, filings, flowed, in_review, lakeport, listed, notices, problems, revise, saved_days,
  start_day, start_next_day,
}

with test_tabs, DeviceClock = TestClock {}

// What's asked for, and what has flowed.
fn lakeport_figures(tab: BrowserTab) -> (Text, Text) {
  tab.click("Request")
  (tab.value("Quantity for {lakeport}"), flowed(tab).first() else "0")
}

// Files for Wednesday at 12:30 pm on Tuesday, and revises Tuesday at 2 pm.
fn file_both_days() -> BrowserTab {
  tab = file_on_monday()
  wait_until(march_at(2, "12:30"))
  start_next_day(tab)
  revise(tab, "20,000")
  tab.click("File this request")
  expect filings(in_review(tab)) == ["No. 1, Timely 63,500 Stands"]

  wait_until(march_at(2, "14:00"))
  choose(tab, "Mar 2")
  expect day(tab) == "Tuesday, March 2, 2027: Intraday 2"
    and filings(in_review(tab)) == ["No. 1, Timely 61,500 Stands"]
  expect lakeport_figures(tab) == ("18,000", "6,750")
  revise(tab, "6,749")
  expect problems(tab) == ["Too late for {lakeport}"] and tab.is_disabled("File this revision")
  revise(tab, "9,000")
  tab.click("File this revision")
  expect filings(in_review(tab))
    == ["No. 2, Intraday 2 52,500 Stands", "No. 1, Timely 61,500 Replaced"]

  tab.click("Next day")
  expect tab.count(css("dialog")) == 0 and day(tab) == "Wednesday, March 3, 2027: Evening"
  expect listed(tab)[1].starts_with("Wednesday, Mar 3 On file 63,500 Dth")
  expect lakeport_figures(tab) == ("20,000", "0")
  tab
}

test "each day flows and closes by itself, and the record has what stood" {
  set_time_limit(120s)
  tab = file_both_days()
  choose(tab, "Mar 2")
  wait_until(march_at(2, "18:00"))
  expect notices(tab).any(notice => notice.starts_with("Wednesday's Evening has closed."))
  expect day(tab).ends_with("Intraday 3") and lakeport_figures(tab).1 == "7,350"
  choose(tab, "Mar 3")
  expect day(tab).ends_with("Intraday 1") and lakeport_figures(tab).1 == "4,167"

  choose(tab, "Mar 2")
  wait_until(march_at(2, "19:00"))
  tab.reload()
  revise(tab, "10,000")
  expect day(tab).starts_with("Tuesday") and day(open_tab("/")).starts_with("Wednesday")
  expect tab.texts(css(".outcome")) == ["No. 2 stood, at 52,500 Dth. It was filed in Intraday 2."]
  expect tab.texts(css(".list .badge")) == ["Stood", "Replaced"]

  start_day(tab, "Thursday, March 4, 2027")
  tab.click("Download all days")
  lines = tab.downloads()[0].text().replace("\"", "").lines().map(line => "{line}")
  expect lines[0] == "Gas day,Cycle,From,To,Contract,Priority,Put in,Fuel,Delivered"
  expect lines.size == 15 and lines[1..8].all(line => line.starts_with("2027-03-02,Intraday 2,"))
  expect lines[8..].all(line => line.starts_with("2027-03-03,Timely,"))
  expect lines[1..].sum(line => (line.cut_last(',').1 else "").to_int() else 0) == 116_000
}

test "a closed day with nothing filed says so, and has nothing to download" {
  set_clock(march_at(1, "09:00"))
  tab = open_tab("/")
  tab.click("Review and file")
  expect tab.count(css(".outcome")) == 0
  wait_until(march_at(2, "19:00"))
  expect tab.texts(css(".outcome")) == ["Nothing was filed."]
    and tab.is_disabled("Download all days")
}

test "starting over erases tomorrow, or from 6 pm nothing, and leaves today as it is" {
  set_time_limit(120s)
  tab = file_both_days()
  (time, erased, opened, kept) = each(
    (
      "15:00",
      "The draft and the filings for Wednesday, March 3, 2027",
      "Wednesday, March 3, 2027: Evening",
      2,
    ),
    ("18:00", "Nothing", "Thursday, March 4, 2027: Timely", 3),
  )
  wait_until(march_at(2, time))
  for label in ["How it works", "Start with an empty form"] { tab.click(label) }
  expect tab.has_text(css("dialog.confirm"), "{erased} will be erased, and")
  tab.click("Start over")
  expect day(tab) == opened and tab.count(css(".route")) == 0 and filings(in_review(tab)) == []
  expect saved_days(tab).size == kept
  choose(tab, "Mar 2")
  expect filings(in_review(tab)).size == 2 and lakeport_figures(tab) == ("9,000", "7,350")
}
