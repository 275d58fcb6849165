// What's saved, as a shipper meets it: the ids of deliveries, other tabs, and storage that fails.
import test_tabs { BrowserTab, TabStorageArea, css, open_tab, role }
import ./steps {
  add_from_sage_basin, deliveries, enter, file_revision, filings, flowed, glassworks, in_review,
  lakeport, meanwhile, mend_example, move_on, open_filed, saved_days, saved_text, start_over,
  tuesday_key,
}

with test_tabs

const from_salt_dome = "Lakeport City from Salt Dome"
const elk_river = "Elk River Power from Sage Basin"

test "a new delivery isn't taken for a filed one that has left the draft" {
  tab = open_filed()
  tab.click("Request")
  tab.click("Remove {from_salt_dome}")
  if each(false, true) { tab.reload() }
  add_from_sage_basin(tab, "Elk River Power", "2,400")
  move_on(tab, "Intraday 1")
  expect flowed(tab).last() == "0"
  tab.click("Bring it back at 1,563")
  expect deliveries(tab)[6..] == [elk_river, from_salt_dome]
}

test "nor is it taken for a filed one that was undone" {
  tab = open_filed()
  tab.click("Request")
  add_from_sage_basin(tab, "Elk River Power", "2,400")
  file_revision(tab)
  tab.click("Undo")
  tab.click("Undo")
  tab.click("Request")
  add_from_sage_basin(tab, "Elk River Power", "1,000")
  tab.click("Review and file")
  expect tab.texts(css(".change")) == ["New", "Withdrawn"]
}

test "a desk whose next id is too low still loads, and a new delivery overwrites nothing" {
  tab = open_filed()
  expect saved_text(tab).contains(`"next_id":8`)
  too_low = saved_text(tab).replace(`"next_id":8`, each(`"next_id":1`, `"next_id":7`))
  tab.store(:unsent, tuesday_key, too_low, is_heard: false)
  tab.reload()
  add_from_sage_basin(tab, "Elk River Power", "5")
  expect deliveries(tab).size == 8 and deliveries(tab).last() == elk_river
  expect tab.value("Quantity for {lakeport}") == "18,000"
  expect filings(in_review(tab)).size == 1
}

test "two tabs that add a delivery at the same time keep both" {
  (first, second) = (open_tab("/"), open_tab("/"))
  for tab in [first, second] {
    tab.click("Add a delivery")
    tab.type("Quantity to deliver, in Dth", "5")
  }

  for tab in [second, first] { tab.click("Add") }
  expect deliveries(first).size == 9 and deliveries(second) == deliveries(first)
}

test "a Start question that's left open doesn't wipe what another tab has filed for that day" {
  (first, second) = (open_filed(), open_tab("/"))
  first.click("Next day")
  for _ in 0..each(1, 2) {
    second.click("Next day")
    second.click("Start")
  }

  second.click("Review it for filing")
  second.click("File this request")
  move_on(second, "Intraday 1")
  before = saved_days(second)
  first.click("Start")
  expect saved_days(first) == before
  expect in_review(second).texts(css(".filing"))
    == ["No. 1, Timely 61,500 Dth for the day, in effect from 9 am"]
}

test "a tab that has missed a change files nothing that it didn't show" {
  tab = open_tab("/")
  mend_example(tab)
  tab.click("Review it for filing")

  // Starting over and mending again leaves a day that differs only in its serial number.
  is_started_over = each(true, false)
  meanwhile(tab, false, other => if is_started_over {
    start_over(other, "the example")
    mend_example(other)
  } else {
    other.type("Priority for {glassworks}", "3 · Normal")
  })

  tab.click("File this request")
  expect filings(in_review(tab)) == []

  // The page has now caught up.
  tab.click("File this request")
  expect filings(in_review(tab)).size == 1
  expect saved_text(tab)
    .contains(if is_started_over { `"serial":1` } else { `"priority":3,"quantity":4800` })
}

test "a request that's shown as ready for one cycle isn't filed in another" {
  tab = open_tab("/")
  mend_example(tab)
  tab.click("Review it for filing")
  expect tab.is_visible("Ready for the Timely cycle")
  meanwhile(tab, false, other => move_on(other, "Intraday 3"))
  tab.click("File this request")
  expect filings(in_review(tab)) == [] and tab.is_visible("Ready for the Intraday 3 cycle")
}

test "a Start question that's left open doesn't wipe a filing that has been made since" {
  (first, second) = (open_tab("/"), open_tab("/"))
  first.click("Next day")
  mend_example(second)
  second.click("Review it for filing")
  second.click("File this request")
  first.click("Start")
  expect filings(in_review(second)).size == 1
}

test "a tab that has missed a change can't undo or redo over it" {
  tab = open_tab("/")
  mend_example(tab)
  tab.click("Undo")
  meanwhile(tab, false, other => enter(other, "Quantity for {from_salt_dome}", "7,400"))
  before = saved_text(tab)
  tab.click(each("Undo", "Redo"))
  expect saved_text(tab) == before
  expect tab.value("Quantity for {from_salt_dome}") == "7,400"
  expect tab.is_disabled("Undo") and tab.is_disabled("Redo")
}

test "nor can it, after it has made a change of its own" {
  tab = open_tab("/")
  mend_example(tab)
  meanwhile(tab, false, other => enter(other, "Quantity for {from_salt_dome}", "7,400"))
  enter(tab, "Quantity for {lakeport}", "100")
  for _ in 0..3 { tab.press_in("Request", "ctrl+z") }
  expect tab.value("Quantity for {lakeport}") == "18,000"
  expect tab.value("Quantity for {from_salt_dome}") == "7,400"
}

test "a tab that has missed a change doesn't move a delivery that its button didn't name" {
  tab = open_tab("/")
  tab.click("Put in 18,219")
  meanwhile(
    tab,
    false,
    other => enter(other, "Quantity for Elk River Power from Antelope Plant", "14,001"),
  )
  tab.click("Move Glassworks to Annual")
  expect tab.value("Contract for Fertilizer Works from Antelope Plant") == "winter"
}

const not_saved = "Your latest work isn't saved, and will be lost if this page is closed. The browser's storage is full or blocked, or another tab has saved in the meantime. Download any filing that you need."

test "while storage is full, the page says so and goes on working, and it saves once there's room" {
  tab = open_tab("/")
  mend_example(tab)
  tab.set_storage_full(true)
  add_from_sage_basin(tab, "Elk River Power", "100")
  add_from_sage_basin(tab, "Fertilizer Works", "200")
  expect tab.texts(role(:alert)) == [not_saved] and deliveries(tab).size == 9
  tab.click("Balance all")
  tab.click("Review it for filing")
  tab.click("File this request")

  tab.set_storage_full(false)
  move_on(tab, "Evening")
  expect tab.texts(role(:alert)) == []
  tab.reload()
  expect in_review(tab).texts(css(".filing"))
    == ["No. 1, Timely 61,800 Dth for the day, in effect from 9 am"]
}

test "a revision that couldn't be saved is warned of, and leaves the last saved desk whole" {
  tab = open_filed()
  move_on(tab, "Intraday 1")
  enter(tab, "Quantity for {lakeport}", "9,750")
  tab.click("Balance all")
  before = saved_text(tab)
  tab.set_storage_full(true)
  tab.click("Review it for filing")
  tab.click("File this revision")
  expect tab.texts(role(:alert)) == [not_saved] and saved_text(tab) == before
  tab.reload()
  expect filings(in_review(tab)).size == 1 and tab.is_visible("Ready for the Intraday 1 cycle")
}

test "a filing that couldn't be saved isn't shown as safely on file, or lost without a question" {
  tab = open_tab("/")
  mend_example(tab)
  tab.set_storage_full(true)
  tab.click("Review it for filing")
  tab.click("File this request")
  expect tab.texts(css(".verdict h2"))
    == ["This request is filed, but your latest work isn't saved"]
  tab.reload()
  expect tab.browser_messages() == ["Leave site?"]
}

// A browser that's killed can lose a minute of what was written to any area but :unsent.
test "a filing outlasts the loss of what a killed browser hadn't written out" {
  tab = open_filed()
  tab.store(:local, tuesday_key, none, is_heard: false)
  tab.reload()
  expect filings(in_review(tab)).size == 1
}

test "a saved desk that can't be read is reported, and set aside before anything replaces it" {
  tab = open_filed()
  whole = saved_text(tab)
  expect tab.texts(role(:alert)) == []

  // It's cut short, empty, out of balance, has an id twice, or has gas that flowed before it could.
  damaged = each(
    whole.first_bytes(200),
    "",
    whole.replace("18219", "18220"),
    whole.replace(`"id":2`, `"id":1`),
    whole.replace("[0,", "[1,"),
  )
  tab.store(:unsent, tuesday_key, damaged)
  tab.reload()
  expect tab.has_text(role(:alert), "Your saved work couldn't be read, so this is the example.")
  expect filings(in_review(tab)) == [] and saved_text(tab) == damaged

  mend_example(tab)
  expect tab.stored(:unsent, "{tuesday_key}.unread") == damaged and tab.texts(role(:alert)) == []
  tab.reload()
  expect tab.is_visible("Every check passes.")
}

test "starting over ends the warning about a desk that can't be read, and doesn't lose its text" {
  tab = open_filed()
  tab.store(:unsent, tuesday_key, "damaged")
  tab.reload()
  for label in ["How it works", "Start with the example", "Start over"] { tab.click(label) }
  expect tab.texts(role(:alert)) == []
  mend_example(tab)
  expect tab.stored(:unsent, "{tuesday_key}.unread") == "damaged"
}

test "a tab that's open when the saved desk is damaged keeps its own, and saves that again" {
  tab = open_filed()
  tab.store(:unsent, tuesday_key, "damaged")
  expect filings(in_review(tab)).size == 1 and tab.texts(role(:alert)) == []
  move_on(tab, "Evening")
  tab.reload()
  expect filings(in_review(tab)).size == 1
    and tab.stored(:unsent, "{tuesday_key}.unread") == "damaged"
}

// The first releases kept the desk in :local, and the later ones in :unsent.
fn open_after_earlier_release(area: TabStorageArea, text: Str) -> BrowserTab {
  tab = open_tab("/", browser: "upgraded")
  tab.store(area, "desk", text, is_heard: false)
  tab.reload()
  tab
}

test "a desk that an earlier release saved is carried on from, and left as it was" {
  earlier = saved_text(open_filed()).replace(`,"serial":0`, "")
  area = each<TabStorageArea>(:local, :unsent)
  tab = open_after_earlier_release(area, earlier)
  expect filings(in_review(tab)).size == 1 and tab.count(css(".welcome, .alert")) == 0
  move_on(tab, "Intraday 1")
  tab.reload()
  expect flowed(tab)[0] == "3,750" and filings(in_review(tab)).size == 1
  expect tab.stored(area, "desk") == earlier

  // Once there's a newer desk, the earlier one never stands in for it.
  tab.store(:unsent, tuesday_key, "damaged")
  tab.reload()
  expect filings(in_review(tab)) == []
    and tab.has_text(role(:alert), "Your saved work couldn't be read")
}

test "an earlier release's desk that can't be read is reported, and left as it was" {
  area = each<TabStorageArea>(:local, :unsent)
  tab = open_after_earlier_release(area, "damaged")
  expect tab.has_text(role(:alert), "Your saved work couldn't be read")
  mend_example(tab)
  tab.reload()
  expect tab.texts(role(:alert)) == [] and tab.stored(area, "desk") == "damaged"
}
