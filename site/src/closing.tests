// The clock closes each cycle, whether or not the page is open. Times are US Central, in 2027.
import test_tabs { BrowserTab }
import ./device { DeviceClock, TestClock, file_on_monday, march, set_clock }
import ./steps { enter, lakeport }

with test_tabs, DeviceClock = TestClock {}

// Sets Lakeport City from Sage Basin, balances, and turns to the review.
fn revise(tab: BrowserTab, quantity: Str) {
  tab.click("Request")
  enter(tab, "Quantity for {lakeport}", quantity)
  tab.click("Balance all")
  tab.click("Review and file")
}

test "on Thursday, nothing can be filed for Tuesday, and its filing still downloads as it did" {
  tab = file_on_monday()
  tab.click("Download no. 1")
  set_clock(march(4, "09:00"))
  tab.reload()
  revise(tab, each("0", "19,000"))
  expect tab.is_disabled("File this revision")
  tab.click("Download no. 1")
  expect tab.downloads()[1] == tab.downloads()[0]
}
