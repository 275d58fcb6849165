// Times are US Central, in 2027.
import test_tabs { BoundingBox, css, open_tab }
import ../device { DeviceClock, TestClock, file_on_monday, march_at, set_clock, wait_until }
import ../steps {
  choose, day, enter, lakeport, lakeport_on, listed, move_on, open_with_days, revise,
  start_next_day, tuesday_key,
}

with test_tabs, DeviceClock = TestClock {}

test "the list gives each day's cycle and what's on file, and says if tomorrow isn't started" {
  tab = file_on_monday()
  tab.resize(each(1280, 360), 800)
  tuesday = "Tuesday, Mar 2 On file 61,500 Dth on file"
  expect listed(tab) == ["{tuesday} Timely closes at 1 pm today"]
  wait_until(march_at(2, "12:30"))
  expect listed(tab) == [
    "{tuesday} Intraday 2 closes at 2:30 pm today",
    "Wednesday, Mar 3 Tomorrow isn't started Timely closes at 1 pm today",
  ]

  start_next_day(tab)
  move_on(tab, "Intraday 1")
  wait_until(march_at(2, "19:00"))
  expect listed(tab) == [
    "Tuesday, Mar 2 Closed 61,500 Dth on file",
    "Wednesday, Mar 3 Nothing filed 0 Dth on file Intraday 1 closes at 10 am on Mar 3",
  ]
}

test "tomorrow takes its place by date, ahead of a later day that's kept" {
  set_clock(march_at(1, "19:00"))
  expect listed(open_tab("/")) == [
    "Tuesday, Mar 2 Tomorrow isn't started Intraday 1 closes at 10 am on Mar 2",
    "Wednesday, Mar 3 Nothing filed 0 Dth on file Timely closes at 1 pm on Mar 2",
  ]
}

test "each day has its own draft, mark and Undo, and keeps an entry that was half typed" {
  tab = file_on_monday()
  start_next_day(tab)
  expect tab.is_disabled("Undo")
  choose(tab, "Mar 2")
  enter(tab, "Quantity for {lakeport}", "17,000")
  choose(tab, "Mar 3")
  enter(tab, "Quantity for {lakeport}", "19,000")
  expect tab.texts(css(".day .badge")) == ["Changes not filed", "Nothing filed"]
  expect listed(tab)[0].contains("61,500 Dth")
  choose(tab, "Mar 2")
  tab.click("Undo")
  expect tab.value("Quantity for {lakeport}") == "18,000"
  expect tab.texts(css(".day .badge")) == ["On file", "Nothing filed"]
  expect lakeport_on(tab, "Mar 3") == "19,000" and tab.is_disabled("Redo")

  choose(tab, "Mar 2")
  tab.type("Quantity for {lakeport}", "16,000")
  if each(true, false) { choose(tab, "Mar 3") } else { tab.click("Next day") }
  expect day(tab).starts_with("Wednesday") and tab.value("Quantity for {lakeport}") == "19,000"
  expect lakeport_on(tab, "Mar 2") == "16,000"
  choose(tab, "Mar 3")
  tab.click("Undo")
  expect tab.value("Quantity for {lakeport}") == "18,000" and lakeport_on(tab, "Mar 2") == "16,000"
}

test "a trial starts afresh on another day" {
  tab = file_on_monday()
  start_next_day(tab)
  tab.click("Millbrook to Lakeport City: 25,500")
  tab.type("could carry only", "100")
  if each(true, false) { tab.press("enter") }
  choose(tab, "Mar 2")
  expect tab.value("could carry only") == "32,640"
  expect tab.is_visible("2 deliveries would shrink, by 8,160 in all.")
}

test "each tab keeps its day when it's reloaded, and a new one shows the earliest that's open" {
  first = file_on_monday()
  second = open_tab("/")
  for _ in 0..2 { start_next_day(second) }
  set_clock(march_at(2, "19:00"))
  for tab in [first, second] { tab.reload() }
  expect day(first).starts_with("Tuesday") and day(second).starts_with("Thursday")
  expect day(open_tab("/")).starts_with("Wednesday")
  expect first.texts(css(".day[aria-current=true] strong")) == ["Tuesday, Mar 2"]
  set_clock(march_at(9, "09:00"))
  expect day(open_tab("/")).starts_with("Thursday")
}

test "closed days are folded away, and even unfolded leave the open ones on a phone's screen" {
  set_time_limit(120s)
  set_clock(march_at(13, "09:00"))
  tab = open_with_days(13)
  tab.resize(360, 800)
  recent: List<Text> = ["Friday, Mar 12", "Saturday, Mar 13", "Sunday, Mar 14"]
  expect tab.texts(css(".day strong")) == recent
  tab.click("10 earlier days")
  expect tab.texts(css(".day strong")).map(name => "{name.cut_last(' ').1 else ""}").join(" ")
    == "2 3 4 5 6 7 8 9 10 11 12 13 14"
  last = tab.bounding_box(css(".day", showing: "Mar 14"))
  expect last.y + last.height < 800.0 and not tab.overflows_horizontally(css("html, .day"))
  choose(tab, "Mar 3")
  tab.click("10 earlier days")
  expect tab.texts(css(".day strong")) == ["Wednesday, Mar 3"] + recent
}

// The rows were 616 pixels tall, when each day was a card of three lines.
test "on a phone, eight open days take under half of the screen, with all their words" {
  set_time_limit(120s)
  set_clock(march_at(3, "12:30"))
  tab = open_with_days(9)
  tab.store(:unsent, tuesday_key, none)

  // This day has the longest words that a row can.
  choose(tab, "Mar 10")
  move_on(tab, "Intraday 2")
  revise(tab, "19,000")
  words = listed(tab)
  expect words.size == 8
  expect words[7]
    == "Wednesday, Mar 10 Changes not filed 61,500 Dth on file Intraday 2 closes at 2:30 pm on Mar 10"
  for width in [320, 360, 430, 580] {
    tab.resize(width, 800)
    expect tab.bounding_box(css(".days ul")).height <= 330.0 and listed(tab) == words
    expect not tab.overflows_horizontally(css("html, .day, .day > *"))
    parts = tab.bounding_boxes(css(".day[aria-current=true] > *"))
    for i, part in parts { expect parts[..i].all(other => are_apart(part, other)) }
  }
}

fn are_apart(a: BoundingBox, b: BoundingBox) -> Bool {
  a.x + a.width <= b.x or b.x + b.width <= a.x or a.y + a.height <= b.y or b.y + b.height <= a.y
}

test "a day that can't be read is marked, and warned of only while it's shown" {
  tab = file_on_monday()
  tab.store(:unsent, "day/2027-03-03", "damaged")
  expect tab.texts(css(".day .badge")) == ["On file", "Couldn't be read"]
  expect tab.count(css(".alert")) == 0
  tab.click("Download all days")
  expect tab.has_text(css(".toast"), "March 3, 2027 couldn't be read, so it's left out.")
  choose(tab, "Mar 3")
  expect tab.has_text(css(".alert"), "Your saved work couldn't be read")
  wait_until(march_at(3, "19:00"))
  tab.click("Review and file")
  expect tab.texts(css(".outcome")) == ["There's no telling what was filed."]
}

test "starting a day with the clock set back gives another day none of its gas back" {
  tab = file_on_monday()
  wait_until(march_at(2, "10:00"))
  wait_until(march_at(1, "09:00"))
  start_next_day(tab)
  expect day(tab) == "Wednesday, March 3, 2027: Timely"
  choose(tab, "Mar 2")
  revise(tab, "6,749")
  expect day(tab) == "Tuesday, March 2, 2027: Intraday 2" and tab.is_disabled("File this revision")
}
