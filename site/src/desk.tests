// What's saved, as a shipper meets it: the ids of deliveries, and other tabs.
import test_tabs { BrowserTab, css, open_tab }
import ./steps {
  add_from_sage_basin, deliveries, enter, file_revision, lakeport, mend_example, move_on,
  open_filed, saved_text,
}

with test_tabs

const from_salt_dome = "Lakeport City from Salt Dome"
const elk_river = "Elk River Power from Sage Basin"

fn filings(tab: BrowserTab) -> List<Text> {
  tab.click("Review and file")
  tab.texts(css(".filing"))
}

// Changes what's saved, as another tab would while this one was frozen.
fn change_unheard(tab: BrowserTab, from: Str, to: Str) {
  expect saved_text(tab).contains(from)
  tab.store(:local, "desk", saved_text(tab).replace(from, to), is_heard: false)
}

test "a new delivery isn't taken for a filed one that has left the draft" {
  tab = open_filed()
  tab.click("Request")
  tab.click("Remove {from_salt_dome}")
  if each(false, true) { tab.reload() }
  add_from_sage_basin(tab, "Elk River Power", "2,400")
  move_on(tab, "Intraday 1")
  expect tab.texts(css(".deliveries .flowed")).last() == "0"
  tab.click("Bring it back at 1,563")
  expect deliveries(tab)[6..] == [elk_river, from_salt_dome]
}

test "nor is it taken for a filed one that was undone" {
  tab = open_filed()
  tab.click("Request")
  add_from_sage_basin(tab, "Elk River Power", "2,400")
  file_revision(tab)
  tab.click("Undo")
  tab.click("Undo")
  tab.click("Request")
  add_from_sage_basin(tab, "Elk River Power", "1,000")
  tab.click("Review and file")
  expect tab.texts(css(".change")) == ["New", "Withdrawn"]
}

test "a desk whose next id is too low still loads, and a new delivery overwrites nothing" {
  tab = open_filed()
  change_unheard(tab, `"next_id":8`, each(`"next_id":1`, `"next_id":7`))
  tab.reload()
  add_from_sage_basin(tab, "Elk River Power", "5")
  expect deliveries(tab).size == 8 and deliveries(tab).last() == elk_river
  expect tab.value("Quantity for {lakeport}") == "18,000"
  expect filings(tab).size == 1
}

test "two tabs that add a delivery at the same time keep both" {
  (first, second) = (open_tab("/"), open_tab("/"))
  for tab in [first, second] {
    tab.click("Add a delivery")
    tab.type("Quantity to deliver, in Dth", "5")
  }

  for tab in [second, first] { tab.click("Add") }
  expect deliveries(first).size == 9 and deliveries(second) == deliveries(first)
}

test "a Start question that's left open doesn't wipe what another tab has filed for that day" {
  (first, second) = (open_filed(), open_tab("/"))
  first.click("Next day")
  for _ in 0..each(1, 2) {
    second.click("Next day")
    second.click("Start")
  }

  second.click("Review it for filing")
  second.click("File this request")
  move_on(second, "Intraday 1")
  before = saved_text(second)
  first.click("Start")
  expect saved_text(first) == before
  expect filings(first) == ["No. 1, Timely 61,500 Dth for the day, in effect from 9 am"]
}

test "a tab that has missed a change files nothing that it didn't show" {
  tab = open_tab("/")
  mend_example(tab)
  tab.click("Review it for filing")
  (from, to) = each(("2027-03-02", "2027-03-03"), (`"priority":4`, `"priority":3`))
  change_unheard(tab, from, to)
  tab.click("File this request")
  expect filings(tab) == []

  // The page has now caught up.
  tab.click("File this request")
  expect filings(tab).size == 1 and saved_text(tab).contains(to)
}

test "a tab that has missed a change can't undo or redo over it" {
  tab = open_tab("/")
  mend_example(tab)
  tab.click("Undo")
  change_unheard(tab, `"quantity":7500`, `"quantity":7400`)
  before = saved_text(tab)
  tab.click(each("Undo", "Redo"))
  expect saved_text(tab) == before
  expect tab.value("Quantity for {from_salt_dome}") == "7,400"
  expect tab.is_disabled("Undo") and tab.is_disabled("Redo")
}

test "nor can it, after it has made a change of its own" {
  tab = open_tab("/")
  mend_example(tab)
  change_unheard(tab, `"quantity":7500`, `"quantity":7400`)
  enter(tab, "Quantity for {lakeport}", "100")
  for _ in 0..3 { tab.press_in("Request", "ctrl+z") }
  expect tab.value("Quantity for {lakeport}") == "18,000"
  expect tab.value("Quantity for {from_salt_dome}") == "7,400"
}
