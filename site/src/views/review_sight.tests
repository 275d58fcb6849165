// What "Review it for filing" brings into sight.
import test_tabs { BrowserTab, css, open_blank_tab, wait }
import ../steps { enter, filings, lakeport, listed, mend_example, saved_days }

with test_tabs

const review = "Review it for filing"

fn open_mended(width: Int, height: Int) -> BrowserTab {
  tab = open_blank_tab()
  tab.add_touch_screen()
  tab.visit("/")
  tab.resize(width, height)
  mend_example(tab)

  // Otherwise the next tap would be the second half of a double one.
  wait(1s)
  tab
}

fn is_between(tab: BrowserTab, target: Str, top: F64, bottom: Int) -> Bool {
  box = tab.bounding_box(target)
  box.y >= top and box.y + box.height <= F64(bottom)
}

test "the review's heading and its File button come into sight, and a double tap files nothing" {
  set_time_limit(120s)
  (width, height) = each((390, 800), (320, 568), (1280, 720))
  tab = open_mended(width, height)
  tab.hover(review)
  button = tab.bounding_box(review)
  tab.tap(review)
  expect is_between(tab, css("h2", text: "Ready for the Timely cycle"), 0.0, height)
  expect is_between(tab, "File this request", 0.0, height)

  tap_window(tab, button.x + button.width / 2.0, button.y + button.height / 2.0)
  expect listed(tab)[0].starts_with("Tuesday, Mar 2 Nothing filed")
  wait(1s)
  tab.tap("File this request")
  expect listed(tab)[0].starts_with("Tuesday, Mar 2 On file")
}

// Taps whatever is at this point of the window.
fn tap_window(tab: BrowserTab, x: F64, y: F64) {
  tab.finger_down(css("html"), x, y - tab.bounding_box(css("html")).y)
  tab.finger_up()
}

// Scrolls until the middle of the Review button is as near to `y` as the page allows.
fn place_review_at(tab: BrowserTab, y: F64) {
  tab.hover(review)
  button = tab.bounding_box(review)
  tab.scroll_by(review, 0.0, button.y + button.height / 2.0 - y)
  wait(1s)
}

// The revision has one more button, and the warning about unsaved work stays at the window's top.
fn make_revision(tab: BrowserTab, is_unsaved: Bool) {
  for label in ["Review and file", "File this request", "Request"] { tab.click(label) }
  tab.set_storage_full(is_unsaved)
  enter(tab, "Quantity for {lakeport}", "19,000")
  tab.click("Balance all")
}

test "on any screen and from either step, nothing hides the heading or the File button" {
  set_time_limit(240s)
  is_unsaved = each(false, true)
  tab = open_mended(1280, 800)
  make_revision(tab, is_unsaved)
  for (width, height) in [(320, 568), (390, 800), (667, 320), (820, 1180), (1280, 500)] {
    tab.resize(width, height)
    for (step, y) in [("Request", height - 30), ("Trial cutback", height / 2)] {
      tab.click(step)
      place_review_at(tab, F64(y))
      if step == "Request" { tab.tap(review) } else { tab.press_in(review, "enter") }
      warning = if is_unsaved { some(tab.bounding_box(css(".unsaved"))) } else { none }
      top = max(warning.map(box => box.y + box.height) else 0.0, 0.0)
      expect is_between(tab, css(".verdict h2"), top, height)
      expect is_between(tab, "File this revision", top, height)
      expect filings(tab).size == 1
      wait(1s)
    }
  }
}

test "a double tap does no more than one, even with a button right under the finger" {
  set_time_limit(120s)
  tab = open_mended(390, 400)
  label = each("File this request", "Discard changes")
  if label == "Discard changes" { make_revision(tab, false) }
  wait(1s)
  tab.tap(review)
  (beneath, before) = (tab.bounding_box(label), saved_days(tab))
  (x, y) = (beneath.x + beneath.width / 2.0, beneath.y + beneath.height / 2.0)
  tab.click("Request")
  place_review_at(tab, y)

  // A finger seldom lands twice on just the same spot.
  tap_window(tab, x - 20.0, y - 10.0)
  expect tab.bounding_box(label) == beneath
  tap_window(tab, x, y)
  expect tab.is_visible("Ready for the Timely cycle") and saved_days(tab) == before
}
