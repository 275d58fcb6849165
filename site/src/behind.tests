// A tab can be behind what's saved: it was frozen while another tab saved, or it has a question
// open from before that. What the shipper then agrees to was about a desk that's no longer there.
import test_tabs { BrowserTab }
import ./steps {
  add_from_sage_basin, deliveries, enter, fairview, file_revision, glassworks, lakeport, meanwhile,
  move_on, notices, open_filed, saved_days, saved_text, start_over, take_back,
}

with test_tabs

const nothing_done = "Another tab had changed this, so nothing was done. Check it, and try again."

type Change = same_revision | other_revision | later_cycle | started_over

// All but the last keep the draft.
fn make(other: BrowserTab, change: Change) {
  match change {
    :same_revision => {
      other.click("Review it for filing")
      other.click("File this revision")
    }
    :other_revision => {
      enter(other, "Quantity for {lakeport}", "12,000")
      file_revision(other)
      for _ in 0..2 { other.click("Undo") }
    }
    :later_cycle => move_on(other, "Evening")
    :started_over => start_over(other, "the example")
  }
}

// The presses that take each step that can't be undone.
const final_steps: List<List<Text>> = [
  ["Review it for filing", "File this revision"],
  ["Intraday 2", "Move on"],
  ["Next day", "Start"],
  ["How it works", "Start with an empty form", "Start over"],
]

// One request is on file, and a revision is ready.
fn open_revised() -> BrowserTab {
  tab = open_filed()
  tab.click("Request")
  enter(tab, "Quantity for {lakeport}", "9,750")
  tab.click("Balance all")
  tab
}

test "a step that can't be undone is taken only on the day as it was shown" {
  set_time_limit(240s)
  tab = open_revised()
  presses = final_steps[each(0..final_steps.size)]
  last = presses.size - 1
  for label in presses[..last] { tab.click(label) }

  // A tab that hears of the change is still behind if it has a question open.
  is_heard = presses[last] != "File this revision" and each(false, true)
  change = Change.all[each(0..Change.all.size)]
  meanwhile(tab, is_heard, other => make(other, change))
  newer = saved_text(tab)
  tab.click(presses[last])
  expect saved_days(tab).values() == [newer]
  is_erased = change == :started_over and presses[last] != "Start over"
  expect tab.is_visible(
    if is_erased { "Another tab had erased that day, so nothing was done." } else { nothing_done }
  )
}

// The presses for each change that's worked out from the whole draft, or replaces it.
const sweeping_steps: List<List<Text>> = [
  ["Move Fertilizer Works to Annual"],
  ["Put in 21,255"],
  ["Trial cutback", "Apply this cut to my request"],
  ["Review and file", "Discard changes"],
  ["Undo"],
  ["Undo", "Redo"],
]

test "a change that's worked out from the draft is made only to the desk as it was shown" {
  set_time_limit(120s)
  tab = open_filed()
  tab.click("Request")
  enter(tab, "Quantity for Mesa Power from Sage Basin", "2,000")
  enter(tab, "Quantity for Elk River Power from Antelope Plant", "15,000")
  presses = sweeping_steps[each(0..sweeping_steps.size)]
  last = presses.size - 1
  for label in presses[..last] { tab.click(label) }

  is_draft_changed = each(true, false)
  meanwhile(tab, false, other => if is_draft_changed {
    enter(other, "Quantity for Mesa Power from Sage Basin", "1,000")
  } else {
    move_on(other, "Intraday 1")
  })

  newer = saved_text(tab)
  tab.click(presses[last])
  expect saved_text(tab) == newer
  expect notices(tab) == ["{nothing_done} ×"]
}

test "a row's controls never change another delivery, which has its id since a start over" {
  tab = open_filed()
  tab.click("Request")
  meanwhile(tab, false, other => {
    start_over(other, "an empty form")
    add_from_sage_basin(other, "Glassworks", "5")
  })

  newer = saved_text(tab)
  match each(0..4) {
    0 => tab.click("Remove {lakeport}")
    1 => enter(tab, "Quantity for {lakeport}", "9,750")
    2 => tab.type("Priority for {lakeport}", "2 · High")
    else => tab.type("Contract for {lakeport}", "Winter")
  }

  expect saved_text(tab) == newer
  expect tab.value("Quantity for Glassworks from Sage Basin") == "5"
}

// This tab sets Fairview Town to 5,000, and misses the news that another has set Lakeport City.
fn open_behind_an_entry() -> BrowserTab {
  tab = open_filed()
  tab.click("Request")
  enter(tab, "Quantity for {fairview}", "5,000")
  meanwhile(tab, false, other => enter(other, "Quantity for {lakeport}", "17,000"))
  tab
}

test "Remove is refused in a tab that has missed another's entry" {
  tab = open_behind_an_entry()
  tab.click("Remove {glassworks}")
  expect deliveries(tab).has(glassworks) and notices(tab) == ["{nothing_done} ×"]
  expect tab.value("Quantity for {lakeport}") == "17,000"
}

test "Balance all joins an entry that the tab has missed, and Undo goes back no further than that" {
  tab = open_behind_an_entry()
  tab.click("Balance all")
  expect notices(tab) == [] and tab.value("Put in at Sage Basin") == "34,703"
  tab.click("Undo")
  expect tab.value("Put in at Sage Basin") == "36,744" and tab.is_disabled("Undo")
  expect tab.value("Quantity for {lakeport}") == "17,000"
}

// The presses for each step, and whether it's stopped if the only difference is in the draft, or
// in how many filings have been taken back.
const compared: List<(List<Text>, Bool, Bool)> = [
  (["Review it for filing", "File this revision"], true, false),
  (["Remove {glassworks}"], true, false),
  (["Intraday 2", "Move on"], false, false),
  (["Next day", "Start"], false, false),
  (["How it works", "Start with an empty form", "Start over"], false, false),
  (["Review it for filing", "Take back no. 1", "Take it back"], false, true),
]

// It leaves the filings and the draft just as they were.
fn take_back_and_file_again(tab: BrowserTab) {
  for label in ["Review and file", "Discard changes"] { tab.click(label) }
  take_back(tab, 1)
  for label in ["File this request", "Undo"] { tab.click(label) }
}

test "a new draft, or a filing that was taken back and made again, stops only the steps that compare it" {
  set_time_limit(120s)
  tab = open_revised()
  (presses, compares_draft, compares_taken_back) = compared[each(0..compared.size)]
  last = presses.size - 1
  for label in presses[..last] { tab.click(label) }
  is_draft_changed = each(true, false)
  meanwhile(tab, false, other => if is_draft_changed {
    other.type("Priority for {lakeport}", "2 · High")
  } else {
    take_back_and_file_again(other)
  })

  before = saved_days(tab)
  tab.click(presses[last])
  is_stopped = if is_draft_changed { compares_draft } else { compares_taken_back }
  expect (saved_days(tab) == before) == is_stopped
  expect notices(tab).size == if is_stopped { 1 } else { 0 }
}
