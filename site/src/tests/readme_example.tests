// The example in README.md, press for press. Times are US Central, in 2027.
import test_tabs { css, open_tab }
import ../device { DeviceClock, TestClock, march_at, set_clock }
import ../steps { enter, filings, problems, verdict }

with test_tabs, DeviceClock = TestClock {}

test "the example in README.md runs as shown, at any time of day" {
  (hour, cycle) = each(("09:00", "Timely"), ("13:00", "Evening"), ("18:00", "Timely"))
  set_clock(march_at(1, hour))
  tab = open_tab("/")
  expect problems(tab) == ["The Winter contract is overloaded", "Antelope Plant is 219 short"]
  for label in ["Move Glassworks to Annual", "Put in 18,219"] { tab.click(label) }
  expect tab.texts(css(".ledger dd")) == ["62,535", "1,035", "61,500", "0"]
  expect tab.is_visible("Every check passes.")

  tab.click("Trial cutback")
  expect tab.is_visible("Cottonwood to Prairie Hub: 32,640") and tab.is_visible("All 40,800")
  enter(tab, "could carry only", "32,000")
  expect tab.is_visible("2 deliveries would shrink, by 8,800 in all.")
  expect tab.texts(css(".trial .route strong"))[2..4] == ["Glassworks", "Fertilizer Works"]
  expect tab.texts(css(".trial .left"))[2..4] == ["2,000", "0"]
  expect tab.texts(css(".trial .effect"))[2..4] == ["Partly cut", "Stopped"]

  for label in ["Apply this cut to my request", "Review it for filing"] { tab.click(label) }
  expect tab.is_visible("53,590 put in = 52,700 taken out + 890 fuel")
  tab.click("File this request")
  expect verdict(tab) == "This request is on file"
  expect filings(tab) == ["No. 1, {cycle} 52,700 Stands"]
  tab.click("Download no. 1")
  expect tab.downloads()[0].text().lines().size == 8
}
