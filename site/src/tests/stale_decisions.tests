// Taking a step that can't be undone, in a tab that's behind what's saved: it was frozen while
// another tab saved, or it has a question open from before that.
import test_tabs { BrowserTab, css, open_tab }
import ../device { DeviceClock, TestClock, april_10, set_clock }
import ../steps {
  changed_elsewhere, choose, current_cycle, day, enter, file_lakeport, file_revision, filings,
  glassworks, in_review, lakeport, lakeport_on, listed, meanwhile, mend_example, move_on, notices,
  open_filed, open_filed_twice, open_two_days, open_with_days, revise, saved_days, saved_text,
  start_day, start_next_day, start_over, take_back,
}

with test_tabs

// One request is on file, and a revision is ready.
fn open_revised() -> BrowserTab {
  tab = open_filed()
  tab.click("Request")
  enter(tab, "Quantity for {lakeport}", "9,750")
  tab.click("Balance all")
  tab
}

type DayChange = same_revision | other_revision | later_cycle | started_over

// All but the last keep the draft.
fn change_day(other: BrowserTab, change: DayChange) {
  match change {
    :same_revision => {
      other.click("Review it for filing")
      other.click("File this revision")
    }
    :other_revision => {
      enter(other, "Quantity for {lakeport}", "12,000")
      file_revision(other)
      for _ in 0..2 { other.click("Undo") }
    }
    :later_cycle => move_on(other, "Evening")
    :started_over => start_over(other, "the example")
  }
}

// The presses that take each step that can't be undone.
const final_steps: List<List<Text>> = [
  ["Review it for filing", "File this revision"],
  ["Intraday 2", "Move on"],
  ["Next day", "Start"],
  ["How it works", "Start with an empty form", "Start over"],
]

test "a step that can't be undone is taken only on the day as it was shown" {
  set_time_limit(240s)
  tab = open_revised()
  presses = final_steps[each(0..final_steps.size)]
  last = presses.size - 1
  for label in presses[..last] { tab.click(label) }

  // A tab that hears of the change is still behind if it has a question open.
  is_heard = presses[last] != "File this revision" and each(false, true)
  change = DayChange.all[each(0..DayChange.all.size)]
  meanwhile(tab, is_heard, other => change_day(other, change))
  newer = saved_text(tab)
  tab.click(presses[last])
  expect saved_days(tab).values() == [newer]
  is_erased = change == :started_over and presses[last] != "Start over"
  expect tab.is_visible(
    if is_erased {
      "Another tab had erased that day, so nothing was done."
    } else {
      changed_elsewhere
    }
  )
}

// The presses for each step, and whether it's stopped if the only difference is in the draft, or
// in how many filings have been taken back.
const compared: List<(List<Text>, Bool, Bool)> = [
  (["Review it for filing", "File this revision"], true, false),
  (["Remove {glassworks}"], true, false),
  (["Intraday 2", "Move on"], false, false),
  (["Next day", "Start"], false, false),
  (["How it works", "Start with an empty form", "Start over"], false, false),
  (["Review it for filing", "Take back no. 1", "Take it back"], false, true),
]

// It leaves the filings and the draft just as they were.
fn take_back_and_file_again(tab: BrowserTab) {
  for label in ["Review and file", "Discard changes"] { tab.click(label) }
  take_back(tab, 1)
  for label in ["File this request", "Undo"] { tab.click(label) }
}

test "a new draft, or a filing that was taken back and made again, stops only the steps that compare it" {
  set_time_limit(120s)
  tab = open_revised()
  (presses, compares_draft, compares_taken_back) = compared[each(0..compared.size)]
  last = presses.size - 1
  for label in presses[..last] { tab.click(label) }
  is_draft_changed = each(true, false)
  meanwhile(tab, false, other => if is_draft_changed {
    other.type("Priority for {lakeport}", "2 · High")
  } else {
    take_back_and_file_again(other)
  })

  before = saved_days(tab)
  tab.click(presses[last])
  is_stopped = if is_draft_changed { compares_draft } else { compares_taken_back }
  expect (saved_days(tab) == before) == is_stopped
  expect notices(tab).size == if is_stopped { 1 } else { 0 }
}

// Filing.

test "a tab that has missed a change files nothing that it didn't show" {
  tab = open_tab("/")
  mend_example(tab)
  tab.click("Review it for filing")

  // Starting over and mending again leaves a day that differs only in its serial number.
  is_started_over = each(true, false)
  meanwhile(tab, false, other => if is_started_over {
    start_over(other, "the example")
    mend_example(other)
  } else {
    other.type("Priority for {glassworks}", "3 · Normal")
  })

  tab.click("File this request")
  expect filings(in_review(tab)) == []

  // The page has now caught up.
  tab.click("File this request")
  expect filings(in_review(tab)).size == 1
  expect saved_text(tab)
    .contains(if is_started_over { `"serial":1` } else { `"priority":3,"quantity":4800` })
}

test "a request that's shown as ready for one cycle isn't filed in another" {
  tab = open_tab("/")
  mend_example(tab)
  tab.click("Review it for filing")
  expect tab.is_visible("Ready for the Timely cycle")
  meanwhile(tab, false, other => move_on(other, "Intraday 3"))
  tab.click("File this request")
  expect filings(in_review(tab)) == [] and tab.is_visible("Ready for the Intraday 3 cycle")
}

// Taking a filing back.

const filings_changed = "Another tab had changed the filings or the cycle for Tuesday, March 2, 2027, so nothing was taken back. ×"

test "of two questions about one filing, the second takes nothing back" {
  (first, second) = (open_filed_twice(), open_tab("/"))
  second.click("Review and file")
  for tab in [first, second] { tab.click("Take back no. 2") }
  for tab in [first, second] { tab.click("Take it back") }
  expect notices(first) == [] and notices(second) == [filings_changed]
  for tab in [first, second] {
    expect filings(tab) == ["No. 1, Timely 61,500 Stands"]
    expect listed(tab)[0].contains("Changes not filed 61,500 Dth on file")
  }
}

type FilingChange = filed | moved_on | taken_back | filed_the_same_again | erased

fn change_filings(tab: BrowserTab, change: FilingChange) {
  match change {
    :filed => file_lakeport(tab, "20,000")
    :moved_on => move_on(tab, "Evening")
    :taken_back => take_back(tab, 2)
    :filed_the_same_again => {
      take_back(tab, 2)
      tab.click("File this revision")
    }
    :erased => start_over(tab, "the example")
  }
}

test "nothing is taken back once another tab has been at the day's filings or its cycle" {
  set_time_limit(120s)
  tab = open_filed_twice()
  tab.click("Take back no. 2")
  change = FilingChange.all[each(0..FilingChange.all.size)]
  meanwhile(tab, each(false, true), other => change_filings(other, change))
  before = saved_days(tab)
  tab.click("Take it back")
  expect saved_days(tab) == before
  expect notices(tab).has(
    if change == :erased {
      "Another tab had erased that day, so nothing was done. ×"
    } else {
      filings_changed
    }
  )
}

test "a tab that has missed a newer filing takes back neither that nor the one that it shows" {
  tab = open_filed_twice()
  meanwhile(tab, false, other => change_filings(other, :filed))
  tab.click("Take back no. 2")
  expect tab.count(css("dialog")) == 0
    and notices(tab) == [filings_changed]
    and filings(tab).size == 3
}

test "another tab's work on the draft or on another day doesn't stop it, and is kept" {
  tab = open_filed_twice()
  tab.click("Take back no. 2")
  meanwhile(tab, each(false, true), other => {
    enter(other, "Quantity for {lakeport}", "17,000")
    start_next_day(other)
  })

  tab.click("Take it back")
  expect filings(tab) == ["No. 1, Timely 61,500 Stands"] and notices(tab) == []
  expect lakeport_on(tab, "Mar 2") == "17,000" and lakeport_on(tab, "Mar 3") == "17,000"
}

// Starting a day, and starting over.

test "of two questions about starting one day, the second replaces nothing" {
  (tuesday, wednesday) = open_two_days()
  tuesday.click("Start a day")
  start_next_day(wednesday)
  enter(wednesday, "Quantity for {lakeport}", "15,000")
  expect tuesday.is_visible("Start the request for Thursday, March 4, 2027, in Timely?")
  tuesday.click("Start")
  expect notices(tuesday) == ["Thursday, March 4, 2027 is already started, so nothing was done. ×"]
  expect day(tuesday).starts_with("Tuesday") and lakeport_on(tuesday, "Mar 4") == "15,000"
}

test "a Start question that's left open doesn't wipe what another tab has filed for that day" {
  (first, second) = (open_filed(), open_tab("/"))
  first.click("Next day")
  for _ in 0..each(1, 2) {
    second.click("Next day")
    second.click("Start")
  }

  second.click("Review it for filing")
  second.click("File this request")
  move_on(second, "Intraday 1")
  before = saved_days(second)
  first.click("Start")
  expect saved_days(first) == before
  expect in_review(second).texts(css(".filing"))
    == ["No. 1, Timely 61,500 Dth for the day, in effect from 9 am"]
}

test "a Start question that's left open doesn't wipe a filing that has been made since" {
  (first, second) = (open_tab("/"), open_tab("/"))
  first.click("Next day")
  mend_example(second)
  second.click("Review it for filing")
  second.click("File this request")
  first.click("Start")
  expect filings(in_review(second)).size == 1
}

test "a day isn't started from a filing that has been taken back since the question" {
  tab = open_filed_twice()
  tab.click("Next day")
  tab.type("Copy its draft from", "No. 2 for Mar 2: Timely, 62,500 Dth")
  meanwhile(tab, each(false, true), other => take_back(other, 2))
  tab.click("Start")
  expect saved_days(tab).size == 1 and notices(tab)[0].contains("nothing was done")
}

test "a day that the question didn't name isn't dropped, though another tab has started one since"
    with DeviceClock = TestClock {} {
  set_time_limit(120s)
  set_clock(april_10)
  tab = open_with_days(each(39, 40))
  other = open_tab("/")
  tab.click("Start a day")
  start_day(other, "Monday, April 12, 2027")
  before = saved_days(other)
  tab.click("Start")
  expect saved_days(tab) == before and notices(tab)[0].contains("nothing was done")
}

test "starting over erases no day that was started after its question" {
  (tuesday, wednesday) = open_two_days()
  for label in ["How it works", "Start with the example"] { tuesday.click(label) }
  expect tuesday.has_text(
    css("dialog.confirm"),
    "Tuesday, March 2, 2027 and Wednesday, March 3, 2027 will be erased",
  )
  start_next_day(wednesday)
  before = saved_days(wednesday)
  tuesday.click("Start over")
  expect saved_days(tuesday) == before and notices(tuesday)[0].contains("nothing was done")
}

// Work on another day.

fn file_wednesday(tab: BrowserTab) {
  choose(tab, "Mar 3")
  for label in ["Review and file", "File this request"] { tab.click(label) }
}

test "a tab files its own day, whether or not it has heard of a filing for another" {
  (tuesday, wednesday) = open_two_days()
  revise(tuesday, "17,000")
  meanwhile(tuesday, each(false, true), file_wednesday)
  tuesday.click("File this revision")
  for tab in [tuesday, wednesday] {
    expect listed(tab).map(it => "{it.cut_text(" Dth").0}")
      == ["Tuesday, Mar 2 On file 60,500", "Wednesday, Mar 3 On file 61,500"]
  }

  expect day(tuesday).starts_with("Tuesday") and day(wednesday).starts_with("Wednesday")
  expect notices(tuesday) == []
}

test "work on another day stops no question, entry or Undo" {
  set_time_limit(120s)
  (tuesday, wednesday) = open_two_days()
  enter(tuesday, "Quantity for {lakeport}", "17,000")
  match each(0..4) {
    0 => {
      tuesday.click("Evening")
      file_wednesday(wednesday)
      tuesday.click("Move on")
      expect day(tuesday).ends_with("Evening")
    }
    1 => {
      tuesday.click("Start a day")
      start_day(wednesday, "Friday, March 5, 2027")
      tuesday.click("Start")
      expect day(tuesday).starts_with("Thursday") and lakeport_on(tuesday, "Mar 4") == "17,000"
    }
    2 => {
      tuesday.type("Quantity for {lakeport}", "16,000")
      file_wednesday(wednesday)
      tuesday.press("enter")
      expect lakeport_on(wednesday, "Mar 2") == "16,000"
    }
    else => {
      file_wednesday(wednesday)
      tuesday.click("Undo")
      expect lakeport_on(wednesday, "Mar 2") == "18,000"
    }
  }

  expect notices(tuesday) == []
}

test "a question that's left open doesn't act on the day that another tab starts" {
  (first, second) = (open_filed(), open_tab("/"))
  first.click("Intraday 3")
  second.click("Next day")
  second.click("Start")
  first.click("Move on")
  expect current_cycle(first) == "Intraday 3" and current_cycle(second) == "Timely"
}
