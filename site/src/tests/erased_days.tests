// A tab whose day another tab has erased, by starting over.
import test_tabs { css, open_tab, wait }
import ../device { DeviceClock, TestClock, file_on_monday }
import ../steps {
  add_from_sage_basin, day, enter, lakeport, lakeport_on, meanwhile, notices, open_filed,
  open_two_days, saved_days, saved_text, start_day, start_next_day, start_over,
}

with test_tabs

// The presses that begin each kind of work, and the one that would finish it.
const unfinished_work: List<(List<Text>, Text)> = [
  (["Review and file"], "File this request"),
  (["Intraday 1"], "Move on"),
  (["Next day"], "Start"),
  (["Balance all"], "Undo"),
  ([], "Remove {lakeport}"),
]

test "nothing more is done to a day that another tab has erased, nor to any other in its place" {
  set_time_limit(240s)
  tab = open_filed()
  start_next_day(tab)
  (presses, last) = unfinished_work[each(0..unfinished_work.size)]
  if last == "Undo" { enter(tab, "Quantity for {lakeport}", "17,000") }
  for label in presses { tab.click(label) }

  // A tab that hears of it can go on only if it has a question open.
  is_heard = (last == "Move on" or last == "Start") and each(false, true)
  is_started_again = each(false, true)
  meanwhile(tab, is_heard, other => {
    start_over(other, "the example")
    if is_started_again { start_next_day(other) }
  })

  before = saved_days(tab)
  tab.click(last)
  expect saved_days(tab) == before
  wait(1m)
  expect notices(tab) == [
    if is_started_again {
      "Another tab has erased Wednesday, March 3, 2027, and started it afresh. This is the new one. ×"
    } else {
      "Another tab has erased Wednesday, March 3, 2027, so nothing more can be done to it. This is Tuesday, March 2, 2027. ×"
    },
  ]
  expect tab.is_visible("Gas taken out") and tab.is_disabled("Undo")
}

test "an entry that was half typed goes with its erased day, even if the new one looks the same" {
  tab = open_filed()
  tab.click("Request")
  if each(false, true) {
    tab.click("Add a delivery")
    tab.type("Quantity to deliver, in Dth", "5")
  } else {
    tab.type("Quantity for {lakeport}", "16,000")
  }

  meanwhile(tab, each(false, true), other => start_over(other, "the example"))
  before = saved_days(tab)
  tab.press("enter")
  expect tab.count(css("dialog")) == 0 and lakeport_on(tab, "Mar 2") == "18,000"
  expect saved_days(tab) == before
}

test "a row's controls never change another delivery, which has its id since a start over" {
  tab = open_filed()
  tab.click("Request")
  meanwhile(tab, false, other => {
    start_over(other, "an empty form")
    add_from_sage_basin(other, "Glassworks", "5")
  })

  newer = saved_text(tab)
  match each(0..4) {
    0 => tab.click("Remove {lakeport}")
    1 => enter(tab, "Quantity for {lakeport}", "9,750")
    2 => tab.type("Priority for {lakeport}", "2 · High")
    else => tab.type("Contract for {lakeport}", "Winter")
  }

  expect saved_text(tab) == newer
  expect tab.value("Quantity for Glassworks from Sage Basin") == "5"
}

test "a tab that's reloaded says if its day has been erased" {
  (_, tab) = open_two_days()
  meanwhile(tab, false, other => start_over(other, "the example"))
  tab.reload()
  expect notices(tab)
    == ["Wednesday, March 3, 2027, which this tab was showing, has been erased. ×"]
  tab.reload()
  expect day(tab).starts_with("Tuesday") and notices(tab) == []
}

test "a warning goes after ten seconds, but the notice that the day was erased stays"
    with DeviceClock = TestClock {} {
  tab = file_on_monday()
  start_day(tab, "Monday, March 8, 2027")
  tab.click("Next day")
  wait(9s)
  expect notices(tab).size == 1 and notices(tab)[0].contains("March 9, 2027 can't be started yet")
  wait(2s)
  expect notices(tab) == []

  start_over(open_tab("/"), "the example")
  wait(1m)
  expect notices(tab) == [
    "Another tab has erased Monday, March 8, 2027, so nothing more can be done to it. This is Tuesday, March 2, 2027. ×",
  ]
}
