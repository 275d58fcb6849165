// Work that exists only in the open page would go with it, so the shipper has to be warned.
import test_tabs { BrowserTab, role }
import ./steps { fairview, lakeport, open_filed, saved_text }

with test_tabs

fn is_warned(tab: BrowserTab) -> Bool { tab.count(role(:alert), showing: "isn't saved") == 1 }

fn asks_before_leaving(tab: BrowserTab) -> Bool {
  tab.reload()
  tab.browser_messages() == ["Leave site?"]
}

// The presses for each kind of change to what's saved.
const changes: List<List<Text>> = [
  ["Remove {fairview}"],
  ["Undo"],
  ["Review it for filing", "File this revision"],
  ["Intraday 1", "Move on"],
  ["Next day", "Start"],
  ["How it works", "Start with an empty form", "Start over"],
]

test "after any change, the page warns and asks before it's left just if that wasn't saved" {
  set_time_limit(120s)
  tab = open_filed()
  tab.click("Request")
  tab.type("Priority for {lakeport}", "2 · High")
  before = saved_text(tab)
  is_full = each(true, false)
  tab.set_storage_full(is_full)
  for label in changes[each(0..changes.size)] { tab.click(label) }

  expect (saved_text(tab) == before) == is_full
  expect (is_warned(tab), asks_before_leaving(tab)) == (is_full, is_full)
}
