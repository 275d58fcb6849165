// The steps that the page's tests share.
import json
import test_tabs { BrowserTab, css, open_tab }
import ./rules/helpers { march, monday_morning, sound_request }
import ./rules/request { Delivery }
import ./rules/saved { DayId, Saved }

pub const lakeport = "Lakeport City from Sage Basin"
pub const from_salt_dome = "Lakeport City from Salt Dome"
pub const fairview = "Fairview Town from Sage Basin"
pub const glassworks = "Glassworks from Sage Basin"

pub const new_quantity = "Quantity to deliver, in Dth"

pub const changed_elsewhere =
  "Another tab had changed this, so nothing was done. Check it, and try again."

// A first visit opens Tuesday, March 2.
pub const tuesday_key = "day/2027-03-02"

pub fn enter(tab: BrowserTab, field: Str, text: Str) {
  tab.type(field, text)
  tab.press("enter")
}

pub fn deliveries(tab: BrowserTab) -> List<Text> { tab.texts(css(".deliveries .route")) }

pub fn problems(tab: BrowserTab) -> List<Text> { tab.texts(css(".problem h3")) }

pub fn open_saved(saved: Saved) -> BrowserTab { open_with_text(json.encode(saved)) }

pub fn open_with_text(text: Str) -> BrowserTab {
  tab = open_tab("/")
  tab.store(:unsent, tuesday_key, text, is_heard: false)
  tab.reload()
  tab
}

// Adds deliveries like the draft's first, until it has `size` of them.
pub fn fill(edit saved: Saved, size: Int, quantity: Int) {
  while saved.draft.deliveries.size < size {
    saved.add(Delivery { ..saved.draft.deliveries[0], quantity })
  }
}

// Mends the example's two mistakes.
pub fn mend_example(tab: BrowserTab) {
  tab.click("Move Glassworks to Annual")
  tab.click("Put in 18,219")
}

// Opens the page, mends the example and files it.
pub fn open_filed() -> BrowserTab {
  tab = open_tab("/")
  mend_example(tab)
  tab.click("Review it for filing")
  tab.click("File this request")
  tab
}

pub fn file_revision(tab: BrowserTab) {
  tab.click("Balance all")
  tab.click("Review it for filing")
  tab.click("File this revision")
}

// Sets Lakeport City from Sage Basin, balances, and turns to the review.
pub fn revise(tab: BrowserTab, quantity: Str) {
  tab.click("Request")
  enter(tab, "Quantity for {lakeport}", quantity)
  tab.click("Balance all")
  tab.click("Review and file")
}

// Files Lakeport City from Sage Basin at a new quantity.
pub fn file_lakeport(tab: BrowserTab, quantity: Str) {
  revise(tab, quantity)
  tab.click("File this revision")
}

// No. 1 is the mended example, and No. 2 has Lakeport City from Sage Basin at 19,000.
pub fn open_filed_twice() -> BrowserTab {
  tab = open_filed()
  file_lakeport(tab, "19,000")
  tab
}

pub fn take_back(tab: BrowserTab, number: Int) {
  for label in ["Review and file", "Take back no. {number}", "Take it back"] { tab.click(label) }
}

// These two turn to a step of the form, for a question such as `filings(in_review(tab))`.
pub fn in_request(tab: BrowserTab) -> BrowserTab {
  tab.click("Request")
  tab
}

pub fn in_review(tab: BrowserTab) -> BrowserTab {
  tab.click("Review and file")
  tab
}

// Each filing, such as "No. 1, Timely 61,500 Stands". The review has to be open.
pub fn filings(tab: BrowserTab) -> List<Text> {
  expect tab.count(css(".review")) == 1
  marks = tab.texts(css(".review .list .badge"))
  var found = List<Text>()
  for i, filing in tab.texts(css(".filing")) {
    found.push("{filing.cut_text(" Dth").0} {marks[i]}")
  }

  found
}

// The review's heading.
pub fn verdict(tab: BrowserTab) -> Text { tab.texts(css(".verdict h2")).join(" ") }

// What has flowed on each delivery in the draft, or nothing if no gas has. The request has to be
// open.
pub fn flowed(tab: BrowserTab) -> List<Text> {
  expect tab.count(css(".deliveries")) == 1
  tab.texts(css(".deliveries .flowed"))
}

pub fn current_cycle(tab: BrowserTab) -> Text {
  tab.texts(css(".stop[aria-current=true] strong")).join(" ")
}

pub fn move_on(tab: BrowserTab, cycle: Str) {
  tab.click(cycle)
  tab.click("Move on")
}

// The new delivery is on the Annual contract.
pub fn add_from_sage_basin(tab: BrowserTab, outlet: Str, quantity: Str) {
  tab.click("Add a delivery")
  tab.type("To", outlet)
  tab.type("Quantity to deliver, in Dth", quantity)
  tab.click("Add")
}

pub fn saved_text(tab: BrowserTab) -> Text {
  tab.stored(:unsent, tuesday_key) else panic("nothing has been saved")
}

// Each stored day's key, with its text.
pub fn saved_days(tab: BrowserTab) -> Map<Text, Text> {
  keys = tab.stored_keys(:unsent).filter(key => key.starts_with("day/"))
  Map.of(keys, key => (key, tab.stored(:unsent, key) else ""))
}

// The date and the cycle that are shown.
pub fn day(tab: BrowserTab) -> Text {
  "{tab.texts(css("hgroup p"))[0].replace("For the gas day of ", "")}: {current_cycle(tab)}"
}

pub fn notices(tab: BrowserTab) -> List<Text> { tab.texts(css(".toast")) }

// It finds out by reloading the page.
pub fn asks_before_leaving(tab: BrowserTab) -> Bool {
  tab.reload()
  tab.browser_messages() == ["Leave site?"]
}

pub fn start_next_day(tab: BrowserTab) {
  tab.click("Next day")
  tab.click("Start")
}

// Gives a tab on Tuesday, which is filed, and one on Wednesday, which is just started.
pub fn open_two_days() -> (BrowserTab, BrowserTab) {
  wednesday = open_filed()
  start_next_day(wednesday)
  (open_tab("/"), wednesday)
}

pub fn start_over(tab: BrowserTab, form: Str) {
  for label in ["How it works", "Start with {form}", "Start over"] { tab.click(label) }
}

// `date` is as the list gives it, such as "Mar 2".
pub fn choose(tab: BrowserTab, date: Str) {
  weekday = tab.texts(css(".day strong")).first_where(name => name.ends_with(date)) else date
  tab.click(css(".day strong", text: weekday))
}

pub fn listed(tab: BrowserTab) -> List<Text> { tab.texts(css(".day")) }

pub fn lakeport_on(tab: BrowserTab, date: Str) -> Text {
  choose(tab, date)
  tab.click("Request")
  tab.value("Quantity for {lakeport}")
}

// The page is opened afresh on `count` days from March 2, each filed in Timely.
pub fn open_with_days(count: Int) -> BrowserTab {
  tab = open_tab("/")
  for serial in 0..count {
    var day =
      saved.started(DayId { date: march(2 + serial), serial }, monday_morning, sound_request())
    expect day.file(day.seen(), sound_request(), monday_morning) succeeds
    tab.store(:unsent, "day/{day.day.date}", json.encode(day), is_heard: false)
  }

  tab.reload()
  tab
}

pub fn start_day(tab: BrowserTab, date: Str) {
  tab.click("Start a day")
  tab.type("Gas day", date)
  tab.click("Start")
}

// Another tab takes these steps, and `tab` hears of what it saves, or misses that as a frozen one
// would. They're taken in a browser of their own, since a real second tab is always heard.
pub fn meanwhile(tab: BrowserTab, is_heard: Bool, steps: fn(BrowserTab)) {
  other = open_tab("/", browser: "other")
  before = saved_days(tab)
  for key, text in before { other.store(:unsent, key, text, is_heard: false) }
  other.reload()
  steps(other)
  after = saved_days(other)
  expect after != before
  for key in after.keys() + before.keys() {
    if after.get(key) != before.get(key) {
      tab.store(:unsent, key, after.get(key), is_heard: is_heard)
    }
  }
}
