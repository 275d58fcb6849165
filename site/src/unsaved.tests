// Work that exists only in the open page would go with it, so the shipper has to be warned.
import json
import test_tabs { BrowserTab, css, open_tab, role }
import ./rules/example
import ./rules/helpers { monday_morning }
import ./rules/request { max_deliveries }
import ./rules/saved { Saved }
import ./steps {
  choose, fairview, fill, lakeport, listed, meanwhile, move_on, open_filed, open_saved, saved_days,
  saved_text, start_next_day, tuesday_key,
}

with test_tabs

fn is_warned(tab: BrowserTab) -> Bool { tab.count(role(:alert), showing: "isn't saved") == 1 }

fn asks_before_leaving(tab: BrowserTab) -> Bool {
  tab.reload()
  tab.browser_messages() == ["Leave site?"]
}

// The presses for each kind of change to what's saved.
const changes: List<List<Text>> = [
  ["Remove {fairview}"],
  ["Undo"],
  ["Review it for filing", "File this revision"],
  ["Review it for filing", "Take back no. 1", "Take it back"],
  ["Intraday 1", "Move on"],
  ["Next day", "Start"],
  ["How it works", "Start with an empty form", "Start over"],
]

test "after any change, the page warns and asks before it's left just if that wasn't saved" {
  set_time_limit(120s)
  tab = open_filed()
  tab.click("Request")
  tab.type("Priority for {lakeport}", "2 · High")
  before = saved_days(tab)
  is_full = each(true, false)
  tab.set_storage_full(is_full)
  for label in changes[each(0..changes.size)] { tab.click(label) }

  expect (saved_days(tab) == before) == is_full
  expect (is_warned(tab), asks_before_leaving(tab)) == (is_full, is_full)
}

test "trying again saves the work once there's room, and ends the warning" {
  tab = open_filed()
  tab.set_storage_full(true)
  move_on(tab, "Evening")
  tab.click("Try saving again")
  expect is_warned(tab)
  tab.set_storage_full(false)
  tab.click("Try saving again")
  expect not is_warned(tab) and not asks_before_leaving(tab)
  expect tab.texts(css(".stop[aria-current=true] strong")) == ["Evening"]
}

test "work that couldn't be saved never replaces what another tab has saved since" {
  (tab, other) = (open_filed(), open_tab("/"))
  tab.set_storage_full(true)
  move_on(tab, "Evening")
  tab.set_storage_full(false)
  other.click("Remove {fairview}")
  newer = saved_text(other)
  tab.click("Try saving again")
  expect saved_text(tab) == newer and is_warned(tab) and asks_before_leaving(tab)
}

test "the list says which day isn't saved, and another day's filing is still shown as safe" {
  tab = open_filed()
  tab.set_storage_full(true)
  start_next_day(tab)
  choose(tab, "Mar 2")
  tab.click("Review and file")
  expect listed(tab).map(day => day.contains("Not saved")) == [false, true] and is_warned(tab)
  expect tab.texts(css(".verdict h2")) == ["This request is on file"]
}

const new_quantity = "Quantity to deliver, in Dth"

test "a quantity that's still being typed isn't lost without a question" {
  tab = open_tab("/")
  tab.type("Quantity for {lakeport}", "9750")
  expect asks_before_leaving(tab)
}

test "a stray click doesn't throw away a new delivery" {
  tab = open_tab("/")
  tab.click("Add a delivery")
  tab.type(new_quantity, "5")
  tab.point_at(css("dialog"), -50.0, -50.0)
  tab.pointer_down()
  tab.pointer_up()
  expect tab.count(css("dialog")) == 1 and tab.value(new_quantity) == "5"
  tab.press_in(new_quantity, "escape")
  expect tab.count(css("dialog")) == 0
}

test "a new delivery stays in its dialog, if another tab has filled the request" {
  var full = Saved(monday_morning, example.request())
  tab = open_saved(full)
  tab.click("Add a delivery")
  tab.type(new_quantity, "5")
  fill(edit full, max_deliveries, 0)
  meanwhile(tab, each(true, false), other => other.store(:unsent, tuesday_key, json.encode(full)))
  tab.click("Add")
  expect tab.texts(css("dialog [role=alert]")) == ["The request is full, so this can't be added."]
  expect tab.value(new_quantity) == "5" and json.decode<Saved>(saved_text(tab)).draft == full.draft
}

test "in any field of the request, the page asks before it's left just while an entry is unfinished" {
  set_time_limit(120s)
  tab = open_tab("/")
  field = each("Quantity for {lakeport}", "Put in at Salt Dome", new_quantity)
  if field == new_quantity { tab.click("Add a delivery") }
  tab.type(field, "9750")
  expect tab.value(field) == "9750"
  is_finished = each(false, true)
  if is_finished { tab.press("enter") }

  expect asks_before_leaving(tab) == not is_finished
  expect (tab.stored(:unsent, tuesday_key) else "").contains(":9750") == is_finished
}

test "a quantity that's typed back to what it was is finished once the focus leaves" {
  tab = open_tab("/")
  tab.type("Put in at Antelope Plant", "18,000")
  tab.click("Balance all")
  expect tab.value("Put in at Antelope Plant") == "18,219" and not asks_before_leaving(tab)
}
