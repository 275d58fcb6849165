// Which day is opened by Next day, by starting over and by a first visit. Times are US Central.
import test_tabs { BrowserTab, css }
import ./device { DeviceClock, TestClock, file_on_monday, march, set_clock }
import ./steps { current_cycle, lakeport, revise }

with test_tabs, DeviceClock = TestClock {}

fn day(tab: BrowserTab) -> Text {
  "{tab.texts(css("hgroup p"))[0].replace("For the gas day of ", "")}: {current_cycle(tab)}"
}

test "on Thursday morning, Next day starts Thursday, and its draft can be filed" {
  tab = file_on_monday()
  set_clock(march(4, "09:00"))
  tab.reload()
  revise(tab, "19,000")
  tab.click("Next day")
  tab.click("Start")
  expect day(tab) == "Thursday, March 4, 2027: Intraday 1"
  expect tab.count(css(".flowed")) == 0 and tab.value("Quantity for {lakeport}") == "19,000"
  tab.click("Review it for filing")
  tab.click("File this request")
  expect tab.texts(css(".filing"))
    == ["No. 1, Intraday 1 62,500 Dth for the day, in effect from 2 pm"]
}
