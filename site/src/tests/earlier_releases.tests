// What earlier releases saved still opens.
import test_tabs { BrowserTab, TabStorageArea, css, open_tab, role }
import ../device { DeviceClock, TestClock, march_at, set_clock }
import ../steps {
  add_from_sage_basin, deliveries, filings, flowed, in_request, in_review, lakeport, listed,
  mend_example, move_on, notices, open_filed, open_with_text, problems, saved_text, tuesday_key,
}

with test_tabs

// The first releases kept their one day in :local, and the later ones in :unsent.
fn open_after_earlier_release(area: TabStorageArea, text: Str) -> BrowserTab {
  tab = open_tab("/", browser: "upgraded")
  tab.store(area, "desk", text, is_heard: false)
  tab.reload()
  tab
}

test "a day that an earlier release saved is carried on from, and left as it was" {
  earlier = saved_text(open_filed()).replace(`,"serial":0`, "")
  area = each<TabStorageArea>(:local, :unsent)
  tab = open_after_earlier_release(area, earlier)
  expect filings(in_review(tab)).size == 1 and tab.count(css(".welcome, .alert")) == 0
  move_on(tab, "Intraday 1")
  tab.reload()
  expect flowed(tab)[0] == "3,750" and filings(in_review(tab)).size == 1
  expect tab.stored(area, "desk") == earlier

  // Once any day is stored, the earlier release's never stands in for it.
  tab.store(:unsent, tuesday_key, "damaged")
  tab.reload()
  expect filings(in_review(tab)) == []
    and tab.has_text(role(:alert), "Your saved work couldn't be read")
}

test "an earlier release's day that can't be read is reported, and left as it was" {
  area = each<TabStorageArea>(:local, :unsent)
  tab = open_after_earlier_release(area, "damaged")
  expect tab.has_text(role(:alert), "Your saved work couldn't be read")
  mend_example(tab)
  tab.reload()
  expect tab.texts(role(:alert)) == [] and tab.stored(area, "desk") == "damaged"
}

test "a day whose next id is too low still loads, and a new delivery overwrites nothing" {
  tab = open_filed()
  expect saved_text(tab).contains(`"next_id":8`)
  too_low = saved_text(tab).replace(`"next_id":8`, each(`"next_id":1`, `"next_id":7`))
  tab.store(:unsent, tuesday_key, too_low, is_heard: false)
  tab.reload()
  add_from_sage_basin(tab, "Elk River Power", "5")
  expect deliveries(tab).size == 8 and deliveries(tab).last() == "Elk River Power from Sage Basin"
  expect tab.value("Quantity for {lakeport}") == "18,000"
  expect filings(in_review(tab)).size == 1
}

// An earlier release saved this. It has Fairview Town at 10,000 in two filings, and then at 3,751,
// which is what that release said had flowed.
const earlier_rounding: [u8] = embed "../samples/earlier_rounding.json"

test "a day that was saved when every filing rounded up opens with all its filings"
    with DeviceClock = TestClock {} {
  set_clock(march_at(2, "10:05"))
  tab = open_with_text(earlier_rounding.utf8_lossy())
  tab.click("Review and file")
  expect tab.count(css(".alert")) == 0 and notices(tab) == [] and problems(tab) == []
  expect filings(tab) == [
    "No. 3, Intraday 2 50,251 Stands",
    "No. 2, Intraday 1 56,500 Replaced",
    "No. 1, Timely 65,500 Replaced",
  ]
  expect listed(tab)[0].starts_with("Tuesday, Mar 2 On file 50,251 Dth on file")
  expect flowed(in_request(tab))[..2] == ["4,856", "3,750"]
}
