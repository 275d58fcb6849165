// What "Review it for filing" brings into sight.
import test_tabs { BrowserTab, css, open_blank_tab, wait }
import ../steps { listed, mend_example }

with test_tabs

const review = "Review it for filing"

fn open_mended(width: Int, height: Int) -> BrowserTab {
  tab = open_blank_tab()
  tab.add_touch_screen()
  tab.visit("/")
  tab.resize(width, height)
  mend_example(tab)

  // Otherwise the next tap would be the second half of a double one.
  wait(1s)
  tab
}

fn is_between(tab: BrowserTab, target: Str, top: F64, bottom: Int) -> Bool {
  box = tab.bounding_box(target)
  box.y >= top and box.y + box.height <= F64(bottom)
}

test "the review's heading and its File button come into sight, and a double tap files nothing" {
  set_time_limit(120s)
  (width, height) = each((390, 800), (320, 568), (1280, 720))
  tab = open_mended(width, height)
  tab.hover(review)
  button = tab.bounding_box(review)
  tab.tap(review)
  expect is_between(tab, css("h2", text: "Ready for the Timely cycle"), 0.0, height)
  expect is_between(tab, "File this request", 0.0, height)

  tap_window(tab, button.x + button.width / 2.0, button.y + button.height / 2.0)
  expect listed(tab)[0].starts_with("Tuesday, Mar 2 Nothing filed")
  wait(1s)
  tab.tap("File this request")
  expect listed(tab)[0].starts_with("Tuesday, Mar 2 On file")
}

// Taps whatever is at this point of the window.
fn tap_window(tab: BrowserTab, x: F64, y: F64) {
  tab.finger_down(css("html"), x, y - tab.bounding_box(css("html")).y)
  tab.finger_up()
}
