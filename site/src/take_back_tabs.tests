// Taking a filing back while another tab is at the same day.
import test_tabs { BrowserTab, css, open_tab }
import ./steps {
  enter, file_lakeport, filings, lakeport, lakeport_on, listed, meanwhile, move_on, notices,
  open_filed, saved_days, start_next_day, start_over, take_back,
}

with test_tabs

const changed = "Another tab had changed the filings or the cycle for Tuesday, March 2, 2027, so nothing was taken back. ×"

fn open_filed_twice() -> BrowserTab {
  tab = open_filed()
  file_lakeport(tab, "19,000")
  tab
}

test "of two questions about one filing, the second takes nothing back" {
  (first, second) = (open_filed_twice(), open_tab("/"))
  second.click("Review and file")
  for tab in [first, second] { tab.click("Take back no. 2") }
  for tab in [first, second] { tab.click("Take it back") }
  expect notices(first) == [] and notices(second) == [changed]
  for tab in [first, second] {
    expect filings(tab) == ["No. 1, Timely 61,500 Stands"]
    expect listed(tab)[0].contains("Changes not filed 61,500 Dth on file")
  }
}

type Change = filed | moved_on | taken_back | filed_the_same_again | erased

fn make(tab: BrowserTab, change: Change) {
  match change {
    :filed => file_lakeport(tab, "20,000")
    :moved_on => move_on(tab, "Evening")
    :taken_back => take_back(tab, 2)
    :filed_the_same_again => {
      take_back(tab, 2)
      tab.click("File this revision")
    }
    :erased => start_over(tab, "the example")
  }
}

test "nothing is taken back once another tab has been at the day's filings or its cycle" {
  set_time_limit(120s)
  tab = open_filed_twice()
  tab.click("Take back no. 2")
  change = Change.all[each(0..Change.all.size)]
  meanwhile(tab, each(false, true), other => make(other, change))
  before = saved_days(tab)
  tab.click("Take it back")
  expect saved_days(tab) == before
  expect notices(tab).has(
    if change == :erased {
      "Another tab had erased that day, so nothing was done. ×"
    } else {
      changed
    }
  )
}

test "a tab that has missed a newer filing takes back neither that nor the one that it shows" {
  tab = open_filed_twice()
  meanwhile(tab, false, other => make(other, :filed))
  tab.click("Take back no. 2")
  expect tab.count(css("dialog")) == 0 and notices(tab) == [changed] and filings(tab).size == 3
}

test "another tab's work on the draft or on another day doesn't stop it, and is kept" {
  tab = open_filed_twice()
  tab.click("Take back no. 2")
  meanwhile(tab, each(false, true), other => {
    enter(other, "Quantity for {lakeport}", "17,000")
    start_next_day(other)
  })

  tab.click("Take it back")
  expect filings(tab) == ["No. 1, Timely 61,500 Stands"] and notices(tab) == []
  expect lakeport_on(tab, "Mar 2") == "17,000" and lakeport_on(tab, "Mar 3") == "17,000"
}

test "a tab keeps its Undo when another takes a filing back, unless that one changed the draft" {
  tab = open_filed_twice()
  is_draft_changed = each(false, true)
  meanwhile(tab, true, other => {
    if is_draft_changed { enter(other, "Quantity for {lakeport}", "17,000") }
    take_back(other, 2)
  })

  expect tab.is_disabled("Undo") == is_draft_changed
  if is_draft_changed { return }
  for _ in 0..2 { tab.click("Undo") }
  expect filings(tab) == ["No. 1, Timely 61,500 Stands"] and lakeport_on(tab, "Mar 2") == "18,000"
}

test "a day isn't started from a filing that has been taken back since the question" {
  tab = open_filed_twice()
  tab.click("Next day")
  tab.type("Copy its draft from", "No. 2 for Mar 2: Timely, 62,500 Dth")
  meanwhile(tab, each(false, true), other => take_back(other, 2))
  tab.click("Start")
  expect saved_days(tab).size == 1 and notices(tab)[0].contains("nothing was done")
}

test "a tab whose unsaved day has been saved by another takes nothing back" {
  (tab, other) = (open_filed(), open_tab("/"))
  tab.set_storage_full(true)
  file_lakeport(tab, "19,000")
  tab.click("Take back no. 2")
  tab.set_storage_full(false)
  file_lakeport(other, "20,000")
  before = saved_days(tab)
  tab.click("Take it back")
  expect notices(tab) == [
    "Another tab has saved that day, and this one's work on it isn't saved, so nothing was taken back. ×",
  ]
  expect saved_days(tab) == before and filings(tab)[0] == "No. 2, Timely 62,500 Stands"
}
