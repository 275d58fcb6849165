// One tab on Tuesday, March 2, and one on Wednesday.
import test_tabs { BrowserTab, css, open_tab, wait }
import ./steps {
  choose, day, enter, lakeport, lakeport_on, listed, meanwhile, notices, open_filed, revise,
  saved_days, start_day, start_next_day, start_over,
}

with test_tabs

fn open_both() -> (BrowserTab, BrowserTab) {
  wednesday = open_filed()
  start_next_day(wednesday)
  (open_tab("/"), wednesday)
}

fn file_wednesday(tab: BrowserTab) {
  choose(tab, "Mar 3")
  for label in ["Review and file", "File this request"] { tab.click(label) }
}

test "a tab files its own day, whether or not it has heard of a filing for another" {
  (tuesday, wednesday) = open_both()
  revise(tuesday, "17,000")
  meanwhile(tuesday, each(false, true), file_wednesday)
  tuesday.click("File this revision")
  for tab in [tuesday, wednesday] {
    expect listed(tab).map(it => "{it.cut_text(" Dth").0}")
      == ["Tuesday, Mar 2 On file 60,500", "Wednesday, Mar 3 On file 61,500"]
  }

  expect day(tuesday).starts_with("Tuesday") and day(wednesday).starts_with("Wednesday")
  expect notices(tuesday) == []
}

test "work on another day stops no question, entry or Undo" {
  set_time_limit(120s)
  (tuesday, wednesday) = open_both()
  enter(tuesday, "Quantity for {lakeport}", "17,000")
  match each(0..4) {
    0 => {
      tuesday.click("Evening")
      file_wednesday(wednesday)
      tuesday.click("Move on")
      expect day(tuesday).ends_with("Evening")
    }
    1 => {
      tuesday.click("Start a day")
      start_day(wednesday, "Friday, March 5, 2027")
      tuesday.click("Start")
      expect day(tuesday).starts_with("Thursday") and lakeport_on(tuesday, "Mar 4") == "17,000"
    }
    2 => {
      tuesday.type("Quantity for {lakeport}", "16,000")
      file_wednesday(wednesday)
      tuesday.press("enter")
      expect lakeport_on(wednesday, "Mar 2") == "16,000"
    }
    else => {
      file_wednesday(wednesday)
      tuesday.click("Undo")
      expect lakeport_on(wednesday, "Mar 2") == "18,000"
    }
  }

  expect notices(tuesday) == []
}

test "of two questions about starting one day, the second replaces nothing" {
  (tuesday, wednesday) = open_both()
  tuesday.click("Start a day")
  start_next_day(wednesday)
  enter(wednesday, "Quantity for {lakeport}", "15,000")
  expect tuesday.is_visible("Start the request for Thursday, March 4, 2027, in Timely?")
  tuesday.click("Start")
  expect notices(tuesday) == ["Thursday, March 4, 2027 is already started, so nothing was done. ×"]
  expect day(tuesday).starts_with("Tuesday") and lakeport_on(tuesday, "Mar 4") == "15,000"
}

test "starting over erases no day that was started after its question" {
  (tuesday, wednesday) = open_both()
  for label in ["How it works", "Start with the example"] { tuesday.click(label) }
  expect tuesday.has_text(
    css("dialog.confirm"),
    "Tuesday, March 2, 2027 and Wednesday, March 3, 2027 will be erased",
  )
  start_next_day(wednesday)
  before = saved_days(wednesday)
  tuesday.click("Start over")
  expect saved_days(tuesday) == before and notices(tuesday)[0].contains("nothing was done")
}

// The presses that begin each kind of work, and the one that would finish it.
const unfinished_work: List<(List<Text>, Text)> = [
  (["Review and file"], "File this request"),
  (["Intraday 1"], "Move on"),
  (["Next day"], "Start"),
  (["Balance all"], "Undo"),
  ([], "Remove {lakeport}"),
]

test "nothing more is done to a day that another tab has erased, nor to any other in its place" {
  set_time_limit(240s)
  tab = open_filed()
  start_next_day(tab)
  (presses, last) = unfinished_work[each(0..unfinished_work.size)]
  if last == "Undo" { enter(tab, "Quantity for {lakeport}", "17,000") }
  for label in presses { tab.click(label) }

  // A tab that hears of it can go on only if it has a question open.
  is_heard = (last == "Move on" or last == "Start") and each(false, true)
  is_started_again = each(false, true)
  meanwhile(tab, is_heard, other => {
    start_over(other, "the example")
    if is_started_again { start_next_day(other) }
  })

  before = saved_days(tab)
  tab.click(last)
  expect saved_days(tab) == before
  wait(1m)
  expect notices(tab) == [
    if is_started_again {
      "Another tab has erased Wednesday, March 3, 2027, and started it afresh. This is the new one. ×"
    } else {
      "Another tab has erased Wednesday, March 3, 2027, so nothing more can be done to it. This is Tuesday, March 2, 2027. ×"
    },
  ]
  expect tab.is_visible("Gas taken out") and tab.is_disabled("Undo")
}

test "an entry that was half typed goes with its erased day, even if the new one looks the same" {
  tab = open_filed()
  tab.click("Request")
  if each(false, true) {
    tab.click("Add a delivery")
    tab.type("Quantity to deliver, in Dth", "5")
  } else {
    tab.type("Quantity for {lakeport}", "16,000")
  }

  meanwhile(tab, each(false, true), other => start_over(other, "the example"))
  before = saved_days(tab)
  tab.press("enter")
  expect tab.count(css("dialog")) == 0 and lakeport_on(tab, "Mar 2") == "18,000"
  expect saved_days(tab) == before
}

test "a tab that's reloaded says if its day has been erased" {
  (_, tab) = open_both()
  meanwhile(tab, false, other => start_over(other, "the example"))
  tab.reload()
  expect notices(tab)
    == ["Wednesday, March 3, 2027, which this tab was showing, has been erased. ×"]
  tab.reload()
  expect day(tab).starts_with("Tuesday") and notices(tab) == []
}

test "a half-typed entry stays with its day where a tap leaves the focus in the field" {
  (tab, _) = open_both()
  tab.type("Quantity for {lakeport}", "16,000")
  tab.fire_event(each(css(".day", showing: "Mar 3"), "Next day"), "click")
  wait(1s)
  expect day(tab).starts_with("Wednesday") and tab.value("Quantity for {lakeport}") == "18,000"
  expect lakeport_on(tab, "Mar 2") == "16,000"
}
