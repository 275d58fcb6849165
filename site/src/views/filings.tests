// Taking a filing back. Times are US Central, in 2027.
import test_tabs { BrowserTab, css }
import ../device { DeviceClock, TestClock, file_on_monday, march_at, set_clock, wait_until }
import ../steps {
  choose, day, file_lakeport, file_revision, filings, flowed, in_request, lakeport, lakeport_on,
  listed, move_on, notices, problems, revise, saved_days, start_next_day, take_back,
}

with test_tabs, DeviceClock = TestClock {}

fn buttons(tab: BrowserTab) -> Int { tab.count(css(".review button", text: "Take back")) }

fn question(tab: BrowserTab) -> Text { tab.texts(css("dialog")).join(" ") }

test "a slip is taken back only on a yes, and the next filing takes its number" {
  tab = file_on_monday()
  file_lakeport(tab, "1,800")
  expect buttons(tab) == 1
  tab.click("Take back no. 2")
  expect question(tab)
    .starts_with("Take back No. 2 for Tuesday, March 2, 2027? No. 1 will stand, at 61,500 Dth.")
  if each(true, false) { tab.click("Cancel") } else { tab.press("escape") }
  expect filings(tab) == ["No. 2, Timely 45,300 Stands", "No. 1, Timely 61,500 Replaced"]

  take_back(tab, 2)
  expect filings(tab) == ["No. 1, Timely 61,500 Stands"] and notices(tab) == []
  expect lakeport_on(tab, "Mar 2") == "1,800"
  expect listed(tab)[0].starts_with("Tuesday, Mar 2 Changes not filed 61,500 Dth on file")
  tab.click("Download all days")
  rows = tab.downloads()[0].text().replace("\"", "").lines()[1..].map(line => "{line}")
  expect rows.size == 7 and rows.sum(row => row.cut_last(',').1?.to_int() else 0) == 61_500

  tab.reload()
  file_lakeport(tab, "18,500")
  expect filings(tab) == ["No. 2, Timely 62,000 Stands", "No. 1, Timely 61,500 Replaced"]
}

test "taking back the only filing leaves nothing on file" {
  tab = file_on_monday()
  tab.click("Take back no. 1")
  expect question(tab)
    .starts_with("Take back No. 1 for Tuesday, March 2, 2027? Nothing will be on file.")
  tab.click("Take it back")
  expect listed(tab)[0].starts_with("Tuesday, Mar 2 Nothing filed 0 Dth on file")
  expect filings(tab) == [] and tab.is_disabled("Download all days")
  expect tab.count(css(".stop .filed")) == 0
  expect tab.is_visible("62,535 put in = 61,500 taken out + 1,035 fuel")
  tab.click("File this request")
  expect filings(tab) == ["No. 1, Timely 61,500 Stands"] and tab.count(css(".stop .filed")) == 1
}

test "filings go back in turn, and the draft, its Undo and the other days stay" {
  tab = file_on_monday()
  for quantity in ["19,000", "20,000"] { file_lakeport(tab, quantity) }
  start_next_day(tab)
  for label in ["Review and file", "File this request"] { tab.click(label) }
  wednesday = saved_days(tab)["day/2027-03-03"]
  choose(tab, "Mar 2")
  tab.click("Take back no. 3")
  expect question(tab).contains("No. 2 will stand, at 62,500 Dth.")
  tab.click("Take it back")
  take_back(tab, 2)
  expect listed(tab)[0].contains(" 61,500 Dth on file") and lakeport_on(tab, "Mar 2") == "20,000"
  tab.click("Start a day")
  expect tab.texts(css("dialog option")).filter(option => option.contains("for Mar 2"))
    == ["The draft for Mar 2", "No. 1 for Mar 2: Timely, 61,500 Dth"]
  tab.click("Cancel")

  // The first Undo is of the balancing.
  for _ in 0..2 { tab.click("Undo") }
  expect tab.value("Quantity for {lakeport}") == "19,000"
  tab.click("Review and file")
  expect filings(tab) == ["No. 1, Timely 61,500 Stands"]
  expect listed(tab)[1].starts_with("Wednesday, Mar 3 On file 63,500 Dth on file")
  expect saved_days(tab)["day/2027-03-03"] == wednesday
}

test "an intraday filing is taken back in its cycle, and a closed day has no button" {
  tab = file_on_monday()
  wait_until(march_at(2, "11:00"))
  file_lakeport(tab, "9,000")
  expect filings(tab)[0] == "No. 2, Intraday 2 52,500 Stands"
  wait_until(march_at(2, "11:05"))
  take_back(tab, 2)
  expect day(tab).ends_with("Intraday 2") and listed(tab)[0].contains(" 61,500 Dth on file")
  wait_until(march_at(2, "19:00"))
  expect tab.texts(css(".outcome")) == ["No. 1 stood, at 61,500 Dth. It was filed in Timely."]
  expect buttons(tab) == 0
}

const day_closed = "The gas day of Tuesday, March 2, 2027 has closed, so nothing was taken back. ×"

test "nothing is taken back if the day closes while the question is open" {
  tab = file_on_monday()
  wait_until(march_at(2, "18:50"))
  file_lakeport(tab, "12,000")
  wait_until(march_at(2, "18:59"))
  before = saved_days(tab)
  tab.click("Take back no. 2")
  match each(0..3) {
    0 => set_clock(march_at(2, "19:00"))
    1 => wait_until(march_at(2, "19:00"))

    // Setting the clock back doesn't reopen it.
    else => for time in ["19:00", "18:59"] { wait_until(march_at(2, time)) }
  }

  tab.click("Take it back")
  expect notices(tab).has(day_closed) and saved_days(tab) == before
  expect tab.texts(css(".outcome")) == ["No. 2 stood, at 55,500 Dth. It was filed in Intraday 3."]
}

const less_would_flow =
  "Gas already counts as flowed under No. 1, so nothing was taken back. File a revision instead. ×"

test "a filing whose gas has flowed stays, so no revision can go below that" {
  tab = file_on_monday()
  if each(true, false) { move_on(tab, "Intraday 1") } else { set_clock(march_at(1, "18:00")) }
  before = saved_days(tab)
  for label in ["Review and file", "Take back no. 1"] { tab.click(label) }
  expect question(tab) == "" and notices(tab).has(less_would_flow) and saved_days(tab) == before
  revise(tab, "3,749")
  expect tab.is_disabled("File this revision")
}

test "a cycle that closes during the question matters only if it locks in gas" {
  tab = file_on_monday()
  tab.click("Take back no. 1")
  (time, is_too_late) = each(("17:59", false), ("18:00", true))
  set_clock(march_at(1, time))
  tab.click("Take it back")
  expect notices(tab).has(less_would_flow) == is_too_late
  expect filings(tab).size == if is_too_late { 1 } else { 0 }
}

const more_would_flow = "Without No. 2, more gas would count as flowed, so nothing was taken back. File a revision instead. ×"

fn lower_lakeport_at_eleven() -> BrowserTab {
  tab = file_on_monday()
  wait_until(march_at(2, "11:00"))
  file_lakeport(tab, "9,000")
  tab
}

test "a filing that has held gas back stays, so that gas never counts as flowed" {
  tab = lower_lakeport_at_eleven()
  wait_until(march_at(2, "15:00"))
  before = saved_days(tab)
  tab.click("Take back no. 2")
  expect question(tab) == "" and notices(tab).has(more_would_flow) and saved_days(tab) == before
  expect listed(tab)[0].starts_with("Tuesday, Mar 2 On file 52,500 Dth on file")
  expect flowed(in_request(tab))[0] == "7,350"
}

test "a filing that has held gas back stays if its cycle closes during the question" {
  tab = lower_lakeport_at_eleven()
  wait_until(march_at(2, "14:00"))
  expect flowed(in_request(tab))[0] == "6,750"
  for label in ["Review and file", "Take back no. 2"] { tab.click(label) }
  (time, is_too_late) = each(("14:29", false), ("14:30", true))
  if each(true, false) { set_clock(march_at(2, time)) } else { wait_until(march_at(2, time)) }
  tab.click("Take it back")
  expect notices(tab).has(more_would_flow) == is_too_late
  expect listed(tab)[0].contains(if is_too_late { "On file 52,500" } else { "not filed 61,500" })
  expect flowed(in_request(tab))[0] == if is_too_late { "7,350" } else { "6,750" }
}

test "a filing that withdrew a delivery stays once that delivery's gas would have flowed" {
  tab = file_on_monday()
  for label in ["Request", "Remove {lakeport}"] { tab.click(label) }
  file_revision(tab)
  if each(true, false) {
    wait_until(march_at(1, "17:59"))
    take_back(tab, 2)
    expect filings(tab) == ["No. 1, Timely 61,500 Stands"]
  } else {
    wait_until(march_at(1, "18:00"))
    tab.click("Take back no. 2")
    expect question(tab) == "" and notices(tab).has(more_would_flow) and problems(tab) == []
    expect filings(tab)[0] == "No. 2, Timely 43,500 Stands"
  }
}

test "a slip that moved less gas stays, and a revision goes on from what did flow" {
  tab = file_on_monday()
  file_lakeport(tab, "1,800")
  wait_until(march_at(2, "08:00"))
  tab.click("Take back no. 2")
  expect question(tab) == "" and notices(tab).has(more_would_flow)
  revise(tab, "374")
  expect tab.is_disabled("File this revision")
  file_lakeport(tab, "375")
  expect filings(tab)[0] == "No. 3, Intraday 1 43,875 Stands"
}

test "on a phone, the button cuts off none of a filing's words, and its question is legible" {
  tab = file_on_monday()
  tab.resize(360, 800)
  expect not tab.overflows_horizontally(css("html, .filing small"))
  tab.click("Take back no. 1")
  (title, detail) = (tab.bounding_box(css("dialog h2")), tab.bounding_box(css("dialog p")))
  expect title.y + title.height <= detail.y
}
