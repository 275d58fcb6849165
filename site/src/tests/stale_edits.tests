// Changing a draft that another tab has been at. An entry joins that tab's work, and whatever was
// worked out from the whole draft is refused.
import json
import test_tabs { BrowserTab, css, open_tab }
import ../rules/example
import ../rules/helpers { monday_morning }
import ../rules/request { max_deliveries }
import ../rules/saved { Saved }
import ../steps {
  changed_elsewhere, deliveries, enter, fairview, filings, fill, from_salt_dome, glassworks,
  lakeport, lakeport_on, meanwhile, mend_example, move_on, new_quantity, notices, open_filed,
  open_filed_twice, open_saved, saved_text, take_back, tuesday_key,
}

with test_tabs

test "two tabs share one draft, which outlasts a reload, and neither can undo the other's work" {
  (first, second) = (open_tab("/"), open_tab("/"))
  enter(first, "Quantity for {lakeport}", "100")
  second.type("Contract for {fairview}", "Peaking")
  expect first.is_disabled("Undo")
  first.reload()
  expect first.value("Quantity for {lakeport}") == "100"
  expect first.value("Contract for {fairview}") == "peaking"
}

test "two tabs that add a delivery at the same time keep both" {
  (first, second) = (open_tab("/"), open_tab("/"))
  for tab in [first, second] {
    tab.click("Add a delivery")
    tab.type("Quantity to deliver, in Dth", "5")
  }

  for tab in [second, first] { tab.click("Add") }
  expect deliveries(first).size == 9 and deliveries(second) == deliveries(first)
}

test "a new delivery stays in its dialog, if another tab has filled the request" {
  var full = Saved(monday_morning, example.request())
  tab = open_saved(full)
  tab.click("Add a delivery")
  tab.type(new_quantity, "5")
  fill(edit full, max_deliveries, 0)
  meanwhile(tab, each(true, false), other => other.store(:unsent, tuesday_key, json.encode(full)))
  tab.click("Add")
  expect tab.texts(css("dialog [role=alert]")) == ["The request is full, so this can't be added."]
  expect tab.value(new_quantity) == "5" and json.decode<Saved>(saved_text(tab)).draft == full.draft
}

// This tab sets Fairview Town to 5,000, and misses the news that another has set Lakeport City.
fn open_behind_an_entry() -> BrowserTab {
  tab = open_filed()
  tab.click("Request")
  enter(tab, "Quantity for {fairview}", "5,000")
  meanwhile(tab, false, other => enter(other, "Quantity for {lakeport}", "17,000"))
  tab
}

test "Balance all joins an entry that the tab has missed, and Undo goes back no further than that" {
  tab = open_behind_an_entry()
  tab.click("Balance all")
  expect notices(tab) == [] and tab.value("Put in at Sage Basin") == "34,703"
  tab.click("Undo")
  expect tab.value("Put in at Sage Basin") == "36,744" and tab.is_disabled("Undo")
  expect tab.value("Quantity for {lakeport}") == "17,000"
}

test "Remove is refused in a tab that has missed another's entry" {
  tab = open_behind_an_entry()
  tab.click("Remove {glassworks}")
  expect deliveries(tab).has(glassworks) and notices(tab) == ["{changed_elsewhere} ×"]
  expect tab.value("Quantity for {lakeport}") == "17,000"
}

// The presses for each change that's worked out from the whole draft, or replaces it.
const sweeping_steps: List<List<Text>> = [
  ["Move Fertilizer Works to Annual"],
  ["Put in 21,255"],
  ["Trial cutback", "Apply this cut to my request"],
  ["Review and file", "Discard changes"],
  ["Undo"],
  ["Undo", "Redo"],
]

test "a change that's worked out from the draft is made only to the day as it was shown" {
  set_time_limit(120s)
  tab = open_filed()
  tab.click("Request")
  enter(tab, "Quantity for Mesa Power from Sage Basin", "2,000")
  enter(tab, "Quantity for Elk River Power from Antelope Plant", "15,000")
  presses = sweeping_steps[each(0..sweeping_steps.size)]
  last = presses.size - 1
  for label in presses[..last] { tab.click(label) }

  is_draft_changed = each(true, false)
  meanwhile(tab, false, other => if is_draft_changed {
    enter(other, "Quantity for Mesa Power from Sage Basin", "1,000")
  } else {
    move_on(other, "Intraday 1")
  })

  newer = saved_text(tab)
  tab.click(presses[last])
  expect saved_text(tab) == newer
  expect notices(tab) == ["{changed_elsewhere} ×"]
}

test "a tab that has missed a change doesn't move a delivery that its button didn't name" {
  tab = open_tab("/")
  tab.click("Put in 18,219")
  meanwhile(
    tab,
    false,
    other => enter(other, "Quantity for Elk River Power from Antelope Plant", "14,001"),
  )
  tab.click("Move Glassworks to Annual")
  expect tab.value("Contract for Fertilizer Works from Antelope Plant") == "winter"
}

test "a tab that has missed a change can't undo or redo over it" {
  tab = open_tab("/")
  mend_example(tab)
  tab.click("Undo")
  meanwhile(tab, false, other => enter(other, "Quantity for {from_salt_dome}", "7,400"))
  before = saved_text(tab)
  tab.click(each("Undo", "Redo"))
  expect saved_text(tab) == before
  expect tab.value("Quantity for {from_salt_dome}") == "7,400"
  expect tab.is_disabled("Undo") and tab.is_disabled("Redo")
}

test "a tab that has joined a missed change with an entry can't undo back over that change" {
  tab = open_tab("/")
  mend_example(tab)
  meanwhile(tab, false, other => enter(other, "Quantity for {from_salt_dome}", "7,400"))
  enter(tab, "Quantity for {lakeport}", "100")
  for _ in 0..3 { tab.press_in("Request", "ctrl+z") }
  expect tab.value("Quantity for {lakeport}") == "18,000"
  expect tab.value("Quantity for {from_salt_dome}") == "7,400"
}

test "a tab keeps its Undo when another takes a filing back, unless that one changed the draft" {
  tab = open_filed_twice()
  is_draft_changed = each(false, true)
  meanwhile(tab, true, other => {
    if is_draft_changed { enter(other, "Quantity for {lakeport}", "17,000") }
    take_back(other, 2)
  })

  expect tab.is_disabled("Undo") == is_draft_changed
  if is_draft_changed { return }
  for _ in 0..2 { tab.click("Undo") }
  expect filings(tab) == ["No. 1, Timely 61,500 Stands"] and lakeport_on(tab, "Mar 2") == "18,000"
}
