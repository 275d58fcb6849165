// Work that exists only in the open page would go with it, so the shipper has to be warned.
import test_tabs { BrowserTab, css, open_tab, role }
import ./steps { fairview, lakeport, move_on, open_filed, saved_text }

with test_tabs

fn is_warned(tab: BrowserTab) -> Bool { tab.count(role(:alert), showing: "isn't saved") == 1 }

fn asks_before_leaving(tab: BrowserTab) -> Bool {
  tab.reload()
  tab.browser_messages() == ["Leave site?"]
}

// The presses for each kind of change to what's saved.
const changes: List<List<Text>> = [
  ["Remove {fairview}"],
  ["Undo"],
  ["Review it for filing", "File this revision"],
  ["Intraday 1", "Move on"],
  ["Next day", "Start"],
  ["How it works", "Start with an empty form", "Start over"],
]

test "after any change, the page warns and asks before it's left just if that wasn't saved" {
  set_time_limit(120s)
  tab = open_filed()
  tab.click("Request")
  tab.type("Priority for {lakeport}", "2 · High")
  before = saved_text(tab)
  is_full = each(true, false)
  tab.set_storage_full(is_full)
  for label in changes[each(0..changes.size)] { tab.click(label) }

  expect (saved_text(tab) == before) == is_full
  expect (is_warned(tab), asks_before_leaving(tab)) == (is_full, is_full)
}

test "trying again saves the work once there's room, and ends the warning" {
  tab = open_filed()
  tab.set_storage_full(true)
  move_on(tab, "Evening")
  tab.click("Try saving again")
  expect is_warned(tab)
  tab.set_storage_full(false)
  tab.click("Try saving again")
  expect not is_warned(tab) and not asks_before_leaving(tab)
  expect tab.texts(css(".stop[aria-current=true] strong")) == ["Evening"]
}

test "work that couldn't be saved never replaces what another tab has saved since" {
  (tab, other) = (open_filed(), open_tab("/"))
  tab.set_storage_full(true)
  move_on(tab, "Evening")
  tab.set_storage_full(false)
  other.click("Remove {fairview}")
  newer = saved_text(other)
  tab.click("Try saving again")
  expect saved_text(tab) == newer and is_warned(tab) and asks_before_leaving(tab)
}
