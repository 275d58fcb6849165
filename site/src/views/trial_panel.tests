import test_tabs { BrowserTab, css, open_tab }
import ../device { DeviceClock, TestClock, file_on_monday, march_at, wait_until }
import ../rules/entry
import ../steps { enter, flowed, glassworks, in_request, lakeport, mend_example, notices, problems }

with test_tabs

fn open_trial(limit: Str) -> BrowserTab {
  tab = open_tab("/")
  tab.click("Trial cutback")
  enter(tab, "could carry only", limit)
  tab
}

fn column(tab: BrowserTab, name: Str) -> Text { tab.texts(css(".trial .{name}")).join(" | ") }

test "the table, the ladder and the map all show the same cut" {
  tab = open_trial("32,000")
  expect tab.is_visible("2 deliveries would shrink, by 8,800 in all.")
  expect column(tab, "route strong")
    .starts_with("Lakeport City | Elk River Power | Glassworks | Fertilizer Works")
  expect column(tab, "asked") == "18,000 | 12,000 | 4,800 | 6,000 | 6,000 | 7,200 | 7,500"
  expect column(tab, "cut") == "0 | 0 | −2,800 | −6,000 | 0 | 0 | 0"
  expect column(tab, "left") == "18,000 | 12,000 | 2,000 | 0 | 6,000 | 7,200 | 7,500"
  expect column(tab, "effect")
    .starts_with("Kept in full | Kept in full | Partly cut | Stopped | Not on this stretch")
  expect column(tab, "rung") == "Essential 18,000 | High 12,000 | Low 4,800 | First to go 6,000"
  expect tab.texts(css(".tag")).join(" ")
    == "26,000 32,000 27,500 33,200 12,000 7,500 7,200 6,000 12,000 0 25,500 2,000"
  expect tab.texts(css(".source-mark .note")) == ["33,872 in", "12,146 in", "7,572 in"]
  expect tab.texts(css(".outlet-mark .note")) == ["loses 6,000", "loses 2,800"]

  // Glassworks is hatched on five stretches, and Fertilizer Works on three.
  expect tab.count(css(".strand .lost")) == 8
}

test "a trial leaves the request alone" {
  tab = open_trial("0")
  tab.click("Request")
  expect tab.value("Quantity for {lakeport}") == "18,000" and tab.is_disabled("Undo")
  expect tab.count(css(".strand .lost")) == 0
}

test "raising a priority moves the cut to someone else" {
  tab = open_trial("32,000")
  tab.type("Priority for {glassworks}", "1 · Essential")
  expect column(tab, "cut") == "0 | −2,800 | 0 | −6,000 | 0 | 0 | 0"
}

test "the trial says that a priority is the request's own, and it can be undone" {
  tab = open_trial("32,000")
  expect tab.is_visible("Changing a priority here changes it in your request too.")
  tab.type("Priority for {glassworks}", "1 · Essential")
  tab.click("Request")
  expect tab.value("Priority for {glassworks}") == "1"
  tab.click("Undo")
  expect tab.value("Priority for {glassworks}") == "4"
}

test "a stretch can be chosen on the map or from the list, and starts at four fifths" {
  tab = open_tab("/")
  tab.click("Millbrook to Lakeport City: 25,500")
  expect tab.value("could carry only") == "20,400"
  expect column(tab, "cut").starts_with("0 | −5,100 | 0")
  tab.type("Limit", "25500")
  expect tab.is_visible("All 25,500 fits, so nothing would be cut.")
  expect tab.is_disabled("Apply this cut to my request")
  tab.type("If this stretch", "Red Butte to Mesa Power")
  expect tab.is_visible("1 delivery would shrink, by 1,440 in all.")
}

test "a stretch that carries nothing has nothing to cut" {
  tab = open_tab("/")
  tab.click("Remove {glassworks}")
  tab.click("Millbrook to Glassworks: 0")
  expect tab.is_visible("None of your gas uses this stretch, so nothing would be cut.")
}

test "applying a cut leaves a balanced request, happens once, and can be undone" {
  tab = open_tab("/")
  tab.click("Trial cutback")
  tab.click("Apply this cut to my request")
  expect tab.is_disabled("Apply this cut to my request") and problems(tab) == []
  tab.click("Request")
  expect tab.value("Quantity for {glassworks}") == "2,640"
  expect tab.value("Put in at Antelope Plant") == "12,146"
  tab.click("Undo")
  expect tab.value("Quantity for {glassworks}") == "4,800"
}

const apply_cut = "Apply this cut to my request"

test "an intraday cut spares what has flowed, and gas then flows at the quantities that it left"
    with DeviceClock = TestClock {} {
  tab = file_on_monday()
  wait_until(march_at(2, "10:05"))
  tab.click("Trial cutback")
  tab.type("If this stretch", "Prairie Hub to Millbrook")
  enter(tab, "could carry only", "24,000")
  expect tab.texts(css(".trial .route"))[..3]
    == [lakeport, glassworks, "Lakeport City from Salt Dome"]
  expect column(tab, "effect").starts_with("Kept in full | Cut to what has flowed | Partly cut |")
  expect column(tab, "left").starts_with("18,000 | 1,800 | 4,200 |")

  for label in [apply_cut, "Review it for filing", "File this revision"] { tab.click(label) }
  expect tab.is_visible("This request is on file")
  expect tab.is_visible("56,126 put in = 55,200 taken out + 926 fuel")
  wait_until(march_at(2, "15:00"))
  figures = flowed(in_request(tab))
  expect (figures[0], figures[4], figures[6]) == ("9,750", "1,800", "3,183")
}

test "the odd unit of a cut is borne by the delivery that was added later, however the table is sorted" {
  tab = open_tab("/")
  mend_example(tab)
  tab.type("Priority for {glassworks}", "5 · First to go")
  tab.click("Trial cutback")
  tab.type("If this stretch", "Cottonwood to Prairie Hub")
  enter(tab, "could carry only", "40,795")
  tab.click(css("th button", text: "Delivery"))
  expect tab.texts(css(".trial .route strong"))[2..4] == ["Fertilizer Works", "Glassworks"]
  expect column(tab, "cut") == "0 | 0 | −3 | −2 | 0 | 0 | 0"
}

test "the press that turns down a limit applies no cut, and a good limit takes one press" {
  tab = open_tab("/")
  mend_example(tab)
  tab.click("Trial cutback")
  is_by_touch = each(false, true)
  tab.type("could carry only", "40.000")
  if is_by_touch { tab.tap(apply_cut) } else { tab.click(apply_cut) }
  expect notices(tab).size == 1 and notices(tab)[0].starts_with("That wasn't a quantity")
  expect tab.value("could carry only") == "32,640"
  expect column(tab, "asked").starts_with("18,000 | 12,000 | 4,800 | 6,000 |")

  is_retyped = each(true, false)
  if is_retyped { tab.type("could carry only", "40,000") }
  if is_by_touch { tab.tap(apply_cut) } else { tab.click(apply_cut) }
  left = if is_retyped { "4,800 | 5,200" } else { "2,640 | 0" }
  expect column(tab, "asked").starts_with("18,000 | 12,000 | {left} |")
}

type Press = enter_in_field | click | tap | slide_off | tab_and_enter

// The pointer goes by position, since Apply may be disabled until the press enters a limit.
fn make(tab: BrowserTab, press: Press) {
  (row, x, y) = (css(".verdict"), 800.0, 10.0)
  match press {
    :enter_in_field => tab.press_in("could carry only", "enter")
    :click | :slide_off => {
      tab.point_at(row, x, y)
      tab.pointer_down()
      if press == :slide_off { tab.point_at(css("h1"), 1.0, 1.0) }
      tab.pointer_up()
    }
    :tap => {
      tab.finger_down(row, x, y)
      tab.finger_up()
    }
    :tab_and_enter => {
      tab.focus("Limit")
      if tab.is_enabled(apply_cut) { tab.press_in(apply_cut, "enter") }
    }
  }
}

test "whatever is typed and pressed, Apply cuts unless that very press turns down the limit" {
  set_time_limit(120s)
  (is_mistyped, is_enabled) = (each(true, false), each(true, false))
  tab = open_trial("40,800")
  tab.resize(1280, 2400)
  var flow = 40_800, limit = 40_800
  for first in Press.all {
    for second in [Press.click, :tap, :tab_and_enter] {
      if is_enabled {
        limit -= 100
        tab.type("Limit", "{limit}")
      }

      // A limit that was turned down earlier doesn't count against this one.
      if not is_mistyped {
        enter(tab, "could carry only", ".")
        limit -= 100
      }

      tab.type("could carry only", if is_mistyped { "4." } else { "{limit}" })
      make(tab, first)
      if first == :tab_and_enter or (first is :click | :tap) and not is_mistyped { flow = limit }
      expect tab.value("could carry only") == limit.with_commas()
      expect tab.texts(css(".ladder p span")).last() == "All {flow.with_commas()}"

      make(tab, second)
      flow = limit
      expect tab.texts(css(".ladder p span")).last() == "All {flow.with_commas()}"
    }
  }
}

test "the ladder is drawn to scale, and dragging its handle sets the limit" {
  tab = open_trial("30,600")
  (bar, lost) = (tab.bounding_box(css(".rungs")), tab.bounding_box(css(".rungs .lost")))
  expect ((lost.x - bar.x) / bar.width).to_fixed(2) == "0.75"
  expect (lost.width / bar.width).to_fixed(2) == "0.25"
  expect (tab.bounding_box(css(".rung.priority-1")).width / bar.width).to_fixed(2) == "0.44"
  tab.drag("Limit", css(".ladder p span", text: "Closed"))
  expect (entry.quantity(tab.value("could carry only")) else 40_800) < 2_000
}

test "the handle points at the limit, and covers no band's label" {
  // Each limit is in the middle of a band.
  tab = open_trial(each("9,000", "24,000", "32,400", "37,800"))
  (handle, lost) = (tab.bounding_box(css(".handle")), tab.bounding_box(css(".rungs .lost")))
  expect (handle.x + handle.width / 2.0 - lost.x).abs() < 1.0
  labels = tab.bounding_boxes(css(".rung span"))
  expect labels.size == 4 and not labels.any(label => label.overlaps(handle))
}

test "the map hatches as much of a strand as is cut" {
  tab = open_trial("9,000")

  // Sage Basin's feeder is level, and Lakeport's 18,000 are its top strand. Half of that is lost.
  strand = "g:nth-of-type(4) > .strand:nth-of-type(1)"
  kept = tab.bounding_box(css("{strand} .gas")).height
  expect (tab.bounding_box(css("{strand} .lost")).height / kept).to_fixed(1) == "1.0"
}
