// How what has flowed is rounded. Times are US Central, in 2027.
import test_tabs { BrowserTab, css, open_tab }
import ../device { DeviceClock, TestClock, file_on_monday, march_at, set_clock, wait_until }
import ../steps {
  enter, fairview, file_lakeport, file_revision, filings, flowed, glassworks, in_request,
  mend_example, notices, problems, saved_text, take_back,
}

with test_tabs, DeviceClock = TestClock {}

fn set_fairview(tab: BrowserTab, quantity: Str) {
  tab.click("Request")
  enter(tab, "Quantity for {fairview}", quantity)
}

// Files Fairview Town at 10,000, of which 2,083⅓ flow by 2 pm and exactly 3,750 by 6 pm. Then it
// waits until 9:30 am on Tuesday, in Intraday 1.
fn file_with_more() -> BrowserTab {
  set_clock(march_at(1, "09:00"))
  tab = open_tab("/")
  mend_example(tab)
  set_fairview(tab, "10,000")
  for label in ["Balance all", "Review it for filing", "File this request"] { tab.click(label) }
  wait_until(march_at(2, "09:30"))
  tab
}

test "revising one delivery adds nothing to what has flowed on another" {
  tab = file_with_more()
  file_lakeport(tab, "9,000")
  wait_until(march_at(2, "10:05"))
  tab.click("Take back no. 2")
  expect tab.count(css("dialog")) == 0 and notices(tab).any(it => it.starts_with("Without No. 2"))
  expect filings(tab)[0] == "No. 2, Intraday 1 56,500 Stands"
  expect flowed(in_request(tab))[..2] == ["4,856", "3,750"]

  if each(true, false) {
    wait_until(march_at(2, "15:00"))
    expect flowed(in_request(tab))[..2] == ["5,961", "5,417"]
  } else {
    set_fairview(tab, "3,749")
    expect problems(tab).has("Too late for {fairview}")
    set_fairview(tab, "3,750")
    file_revision(tab)
    tab.reload()
    tab.click("Review and file")
    expect filings(tab)[0] == "No. 3, Intraday 2 50,250 Stands"
  }
}

test "a filing that changed only a priority can be taken back in a later cycle" {
  tab = file_with_more()
  tab.click("Request")
  tab.type("Priority for {glassworks}", "5 · First to go")
  for label in ["Review it for filing", "File this revision"] { tab.click(label) }
  wait_until(march_at(2, "10:05"))
  expect flowed(in_request(tab))[1] == "3,750"
  take_back(tab, 2)
  expect filings(tab) == ["No. 1, Timely 65,500 Stands"] and flowed(in_request(tab))[1] == "3,750"
}

test "a quantity that's filed and replaced within a cycle makes no difference" {
  tab = file_with_more()
  for quantity in ["9,000", "10,000"] {
    set_fairview(tab, quantity)
    file_revision(tab)
  }

  wait_until(march_at(2, "10:05"))
  expect filings(tab).size == 3 and flowed(in_request(tab))[1] == "3,750"
}

// A release saved this after the steps below, and later ones have to save just the same.
const four_filings: [u8] = embed "../samples/four_filings.json"

test "each change of quantity starts from the rounded figure, and the day is saved as it always was" {
  tab = file_on_monday()
  set_fairview(tab, "10,000")
  file_revision(tab)
  wait_until(march_at(2, "09:30"))
  set_fairview(tab, "9,000")
  file_revision(tab)
  wait_until(march_at(2, "11:00"))
  expect flowed(in_request(tab))[1] == "3,540"
  set_fairview(tab, "8,000")
  file_revision(tab)
  wait_until(march_at(2, "15:00"))
  expect filings(tab)[0] == "No. 4, Intraday 2 63,500 Stands"
    and flowed(in_request(tab))[1] == "4,730"
  expect saved_text(tab) == four_filings.utf8_lossy()
}
