// Work that storage hasn't taken exists only in the open page, so the shipper has to be warned.
import test_tabs { BrowserTab, css, open_tab, role }
import ../steps {
  add_from_sage_basin, asks_before_leaving, choose, deliveries, enter, fairview, file_lakeport,
  filings, in_review, lakeport, listed, mend_example, move_on, notices, open_filed, saved_days,
  saved_text, start_next_day, tuesday_key,
}

with test_tabs

const not_saved = "Your latest work isn't saved, and will be lost if this page is closed. The browser's storage is full or blocked, or another tab has saved in the meantime. Download any filing that you need."

fn is_warned(tab: BrowserTab) -> Bool { tab.count(role(:alert), showing: "isn't saved") == 1 }

test "while storage is full, the page says so and goes on working, and it saves once there's room" {
  tab = open_tab("/")
  mend_example(tab)
  tab.set_storage_full(true)
  add_from_sage_basin(tab, "Elk River Power", "100")
  add_from_sage_basin(tab, "Fertilizer Works", "200")
  expect tab.texts(role(:alert)) == [not_saved] and deliveries(tab).size == 9
  tab.click("Balance all")
  tab.click("Review it for filing")
  tab.click("File this request")

  tab.set_storage_full(false)
  move_on(tab, "Evening")
  expect tab.texts(role(:alert)) == []
  tab.reload()
  expect in_review(tab).texts(css(".filing"))
    == ["No. 1, Timely 61,800 Dth for the day, in effect from 9 am"]
}

test "a revision that couldn't be saved is warned of, and leaves the last saved day whole" {
  tab = open_filed()
  move_on(tab, "Intraday 1")
  enter(tab, "Quantity for {lakeport}", "9,750")
  tab.click("Balance all")
  before = saved_text(tab)
  tab.set_storage_full(true)
  tab.click("Review it for filing")
  tab.click("File this revision")
  expect tab.texts(role(:alert)) == [not_saved] and saved_text(tab) == before
  tab.reload()
  expect filings(in_review(tab)).size == 1 and tab.is_visible("Ready for the Intraday 1 cycle")
}

test "a filing that couldn't be saved isn't shown as safely on file, or lost without a question" {
  tab = open_tab("/")
  mend_example(tab)
  tab.set_storage_full(true)
  tab.click("Review it for filing")
  tab.click("File this request")
  expect tab.texts(css(".verdict h2"))
    == ["This request is filed, but your latest work isn't saved"]
  tab.reload()
  expect tab.browser_messages() == ["Leave site?"]
}

// The presses for each kind of change to what's saved.
const changes: List<List<Text>> = [
  ["Remove {fairview}"],
  ["Undo"],
  ["Review it for filing", "File this revision"],
  ["Review it for filing", "Take back no. 1", "Take it back"],
  ["Intraday 1", "Move on"],
  ["Next day", "Start"],
  ["How it works", "Start with an empty form", "Start over"],
]

test "after any change, the page warns and asks before it's left just if that wasn't saved" {
  set_time_limit(120s)
  tab = open_filed()
  tab.click("Request")
  tab.type("Priority for {lakeport}", "2 · High")
  before = saved_days(tab)
  is_full = each(true, false)
  tab.set_storage_full(is_full)
  for label in changes[each(0..changes.size)] { tab.click(label) }

  expect (saved_days(tab) == before) == is_full
  expect (is_warned(tab), asks_before_leaving(tab)) == (is_full, is_full)
}

test "trying again saves the work once there's room, and ends the warning" {
  tab = open_filed()
  tab.set_storage_full(true)
  move_on(tab, "Evening")
  tab.click("Try saving again")
  expect is_warned(tab)
  tab.set_storage_full(false)
  tab.click("Try saving again")
  expect not is_warned(tab) and not asks_before_leaving(tab)
  expect tab.texts(css(".stop[aria-current=true] strong")) == ["Evening"]
}

test "the list says which day isn't saved, and another day's filing is still shown as safe" {
  tab = open_filed()
  tab.set_storage_full(true)
  start_next_day(tab)
  choose(tab, "Mar 2")
  tab.click("Review and file")
  expect listed(tab).map(day => day.contains("Not saved")) == [false, true] and is_warned(tab)
  expect tab.texts(css(".verdict h2")) == ["This request is on file"]
}

test "work that couldn't be saved never replaces what another tab has saved since" {
  (tab, other) = (open_filed(), open_tab("/"))
  tab.set_storage_full(true)
  move_on(tab, "Evening")
  tab.set_storage_full(false)
  other.click("Remove {fairview}")
  newer = saved_text(other)
  tab.click("Try saving again")
  expect saved_text(tab) == newer and is_warned(tab) and asks_before_leaving(tab)
}

test "a tab whose unsaved day has been saved by another takes nothing back" {
  (tab, other) = (open_filed(), open_tab("/"))
  tab.set_storage_full(true)
  file_lakeport(tab, "19,000")
  tab.click("Take back no. 2")
  tab.set_storage_full(false)
  file_lakeport(other, "20,000")
  before = saved_days(tab)
  tab.click("Take it back")
  expect notices(tab) == [
    "Another tab has saved that day, and this one's work on it isn't saved, so nothing was taken back. ×",
  ]
  expect saved_days(tab) == before and filings(tab)[0] == "No. 2, Timely 62,500 Stands"
}

// A browser that's killed can lose a minute of what was written to any area but :unsent.
test "a filing outlasts the loss of what a killed browser hadn't written out" {
  tab = open_filed()
  tab.store(:local, tuesday_key, none, is_heard: false)
  tab.reload()
  expect filings(in_review(tab)).size == 1
}
