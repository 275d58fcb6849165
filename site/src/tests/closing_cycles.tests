// The clock closes each cycle, whether or not the page is open. Times are US Central, in 2027.
import test_tabs { BrowserTab, css, open_tab, wait }
import ../device { DeviceClock, TestClock, file_on_monday, march_at, set_clock, wait_until }
import ../steps {
  current_cycle, filings, flowed, in_request, in_review, lakeport, mend_example, move_on, notices,
  problems, revise, saved_days, saved_text, start_next_day, tuesday_key, verdict,
}

with test_tabs, DeviceClock = TestClock {}

fn closing(tab: BrowserTab) -> Text { tab.texts(css(".closing")).join(" ") }

// The cycle, what has flowed to Lakeport City, and the review's verdict.
fn standing(tab: BrowserTab) -> (Text, Text, Text) {
  to_lakeport = flowed(in_request(tab)).first() else "0"
  (current_cycle(tab), to_lakeport, verdict(in_review(tab)))
}

const on_file = "This request is on file"
const closed = "This gas day is closed"

test "each cycle closes at its due time, in a page that's left open or opened afresh" {
  tab = file_on_monday()
  filed = saved_text(tab)
  is_left_open = each(true, false)
  for (moment, expected) in [
    (march_at(1, "12:59"), ("Timely", "0", on_file)),
    (march_at(1, "13:00"), ("Evening", "0", on_file)),
    (march_at(1, "18:00"), ("Intraday 1", "3,750", on_file)),
    (march_at(2, "10:00"), ("Intraday 2", "6,750", on_file)),
    (march_at(2, "14:30"), ("Intraday 3", "9,750", on_file)),
    (march_at(2, "19:00") - 1ms, ("Intraday 3", "9,750", on_file)),
    (march_at(2, "19:00"), ("Intraday 3", "9,750", closed)),
  ] {
    if is_left_open {
      wait_until(moment)
    } else {
      set_clock(moment)
      tab.reload()
    }

    expect standing(tab) == expected and tab.count(css("dialog")) == 0
  }

  expect saved_text(tab) == filed
}

test "on Thursday, nothing can be filed for Tuesday, and its filing still downloads as it did" {
  tab = file_on_monday()
  tab.click("Download no. 1")
  set_clock(march_at(4, "09:00"))
  tab.reload()
  revise(tab, each("0", "19,000"))
  expect tab.is_disabled("File this revision") and verdict(tab) == closed
  expect tab.has_text(css(".verdict"), "Choose Next day") and current_cycle(tab) == "Intraday 3"
  tab.click("Download no. 1")
  expect tab.downloads()[1] == tab.downloads()[0]
}

test "a closed day's draft isn't said to pass, or to be worth filing" {
  set_clock(march_at(1, "09:00"))
  tab = open_tab("/")
  is_mended = each(false, true)
  if is_mended { mend_example(tab) }
  encouragement = css(if is_mended { ".clear" } else { ".welcome" })
  expect tab.is_visible(encouragement)
  wait_until(march_at(2, "19:00"))
  expect tab.count(encouragement) == 0 and not tab.is_visible("Review it for filing")
  expect tab.is_visible("This gas day is closed. To file this draft, start another day from it.")
}

test "a revision that waits past its cycle has to cover what has flowed by the next" {
  tab = file_on_monday()
  wait_until(march_at(2, "09:59"))
  revise(tab, "3,750")
  expect verdict(tab) == "Ready for the Intraday 1 cycle"
  wait_until(march_at(2, "10:00"))
  expect tab.is_disabled("File this revision") and problems(tab) == ["Too late for {lakeport}"]
  expect tab.is_visible("It asks for 3,750, but 6,750 has already flowed.")
  revise(tab, "6,750")
  tab.click("File this revision")
  expect filings(tab) == ["No. 2, Intraday 2 50,250 Stands", "No. 1, Timely 61,500 Replaced"]
}

test "a day that's moved ahead by hand waits there for the clock" {
  tab = file_on_monday()
  move_on(tab, "Intraday 2")
  for moment in [march_at(1, "18:00"), march_at(2, "14:29")] {
    wait_until(moment)
    expect current_cycle(tab) == "Intraday 2" and notices(tab) == []
  }

  wait_until(march_at(2, "14:30"))
  expect current_cycle(tab) == "Intraday 3"
}

test "the page says when the current cycle closes, and tells of each one that has" {
  tab = file_on_monday()
  tab.resize(each(1280, 360), 800)
  expect closing(tab) == "Timely closes at 1 pm Central on Monday, March 1, 2027."
  for (moment, notice, line) in [
    (
      march_at(1, "13:00"),
      "Tuesday's Timely has closed. The gas day of Mar 2 is now in Evening.",
      "Tuesday's Timely has closed. Evening closes at 6 pm Central on Monday, March 1, 2027.",
    ),
    (
      march_at(1, "18:00"),
      "Tuesday's Evening has closed. The gas day of Mar 2 is now in Intraday 1.",
      "Tuesday's Evening has closed. Intraday 1 closes at 10 am Central on Tuesday, March 2, 2027.",
    ),
    (
      march_at(2, "14:30"),
      "Tuesday's Intraday 1 has closed. The gas day of Mar 2 is now in Intraday 3.",
      "Tuesday's Intraday 2 has closed. Intraday 3 closes at 7 pm Central on Tuesday, March 2, 2027.",
    ),
    (
      march_at(2, "19:00"),
      "Tuesday's Intraday 3 has closed. The gas day of Mar 2 is closed.",
      "Tuesday's gas day is closed. Intraday 3 closed at 7 pm Central on Tuesday, March 2, 2027, so nothing more can be filed. Choose Next day to go on.",
    ),
  ] {
    wait_until(moment)
    expect notices(tab) == ["{notice} ×"] and closing(tab) == line
    wait(15s)
    expect notices(tab) == [] and closing(tab) == line
  }
}

test "a day that isn't shown is told of too, even if it's a press that finds the time" {
  tab = file_on_monday()
  start_next_day(tab)
  tab.click("Review and file")
  set_clock(march_at(1, "13:00"))
  if each(true, false) { wait(5s) } else { tab.click("File this request") }
  expect notices(tab) == ["Tuesday's Timely has closed. The gas day of Mar 2 is now in Evening. ×"]
  wait(15s)
  wait_until(march_at(2, "19:00"))
  expect notices(tab).sorted() == [
    "Tuesday's Evening has closed. The gas day of Mar 2 is closed. ×",
    "Wednesday's Timely has closed. The gas day of Mar 3 is now in Intraday 1. ×",
  ]
}

test "a cycle that was skipped by hand isn't said to have closed" {
  tab = file_on_monday()
  move_on(tab, "Intraday 2")
  expect closing(tab) == "Intraday 2 closes at 2:30 pm Central on Tuesday, March 2, 2027."
}

test "a tab that was hidden tells of a closed cycle as soon as it's shown" {
  tab = file_on_monday()
  tab.hide()
  wait_until(march_at(1, "13:00"))
  wait(1m)
  tab.show()
  expect notices(tab) == ["Tuesday's Timely has closed. The gas day of Mar 2 is now in Evening. ×"]
}

test "the clock keeps the draft, its Undo and an entry that's half typed, in every tab" {
  (tab, other) = (file_on_monday(), open_tab("/"))
  revise(tab, "19,000")
  tab.click("Request")
  before = saved_text(tab)
  tab.type("Quantity for {lakeport}", "1700")
  wait_until(each(march_at(1, "18:00"), march_at(2, "19:00")))
  expect saved_text(tab) == before
    and current_cycle(other) == current_cycle(tab)
    and current_cycle(tab) != "Timely"
  tab.press("0")
  tab.press("enter")
  expect other.value("Quantity for {lakeport}") == "17,000"
  for _ in 0..3 { tab.click("Undo") }
  expect tab.value("Quantity for {lakeport}") == "18,000"
}

test "the clock saves nothing, over a first visit, an earlier release's day or an unreadable one" {
  filed = saved_text(file_on_monday())
  (earlier, saved) = each<(Text?, Text?)>((none, none), (filed, none), (none, "damaged"))
  tab = open_tab("/", browser: "other")
  tab.store(:local, "desk", earlier, is_heard: false)
  key = each("desk", tuesday_key)
  tab.store(:unsent, key, saved, is_heard: false)
  tab.reload()
  before = saved_days(tab)
  alerts = tab.texts(css(".alert"))
  wait_until(march_at(2, "10:00"))
  expect current_cycle(tab) == "Intraday 2" and tab.texts(css(".alert")) == alerts
  expect standing(tab).1 == if earlier is none { "0" } else { "6,750" }
  expect (tab.stored(:local, "desk"), tab.stored(:unsent, key)) == (earlier, saved)
  expect saved_days(tab) == before
}

test "setting the clock back moves no open page back, nor any before a filing or a chosen cycle" {
  tab = file_on_monday()
  wait_until(march_at(1, "18:00"))
  if each(true, false) {
    wait_until(march_at(2, "10:00"))
    revise(tab, "19,000")
    tab.click("File this revision")
  } else {
    move_on(tab, "Intraday 2")
  }

  wait_until(march_at(2, "19:00"))
  wait_until(march_at(1, "09:00"))
  expect standing(tab).2 == closed
  tab.reload()
  expect current_cycle(tab) == "Intraday 2" and standing(tab).1 == "6,750"
}

test "a question about moving on holds good as the clock goes by, and never moves the day back" {
  tab = file_on_monday()
  tab.click("Intraday 2")
  (moment, expected) =
    each((march_at(1, "13:00"), "Intraday 2"), (march_at(2, "14:30"), "Intraday 3"))
  wait_until(moment)
  tab.click("Move on")
  expect current_cycle(tab) == expected and notices(tab).size == 1
}
