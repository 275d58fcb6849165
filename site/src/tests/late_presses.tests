// A press on File belongs to the cycle that was shown when it began. Times are US Central, in 2027.
import test_tabs { BrowserTab, wait }
import ../device { DeviceClock, TestClock, file_on_monday, march_at, set_clock, wait_until }
import ../steps { filings, notices, revise, verdict }

with test_tabs, DeviceClock = TestClock {}

test "nothing is filed if the cycle that's shown closed while the device slept" {
  tab = file_on_monday()
  set_clock(march_at(2, "09:59"))
  tab.reload()
  revise(tab, "19,000")
  set_clock(march_at(2, "10:05"))
  expect verdict(tab) == "Ready for the Intraday 1 cycle"
  tab.click("File this revision")
  expect filings(tab).size == 1 and verdict(tab) == "Ready for the Intraday 2 cycle"
  expect notices(tab) == [
    "Tuesday's Intraday 1 has closed, so nothing was filed. The gas day of Mar 2 is now in Intraday 2. ×",
  ]
  tab.click("File this revision")
  expect filings(tab) == ["No. 2, Intraday 2 62,500 Stands", "No. 1, Timely 61,500 Replaced"]
}

test "nothing is filed if the whole day closed while the device slept" {
  tab = file_on_monday()
  set_clock(march_at(2, "18:59"))
  tab.reload()
  revise(tab, "19,000")
  set_clock(march_at(2, "19:00"))
  tab.click("File this revision")
  expect filings(tab).size == 1 and verdict(tab) == "This gas day is closed"
  expect notices(tab)
    == ["Tuesday's Intraday 3 has closed, so nothing was filed. The gas day of Mar 2 is closed. ×"]
}

const too_late =
  "Tuesday's Timely has closed, so nothing was filed. The gas day of Mar 2 is now in Evening. ×"

test "a press that began before the cycle closed files nothing in the next" {
  tab = file_on_monday()
  revise(tab, "19,000")
  is_by_key = each(false, true)
  if is_by_key {
    tab.focus("File this revision")
    tab.key_down("space")
  } else {
    tab.hover("File this revision")
    tab.pointer_down()
  }

  wait_until(march_at(1, "13:00"))
  if is_by_key { tab.key_up("space") } else { tab.pointer_up() }
  expect filings(tab).size == 1
  expect notices(tab).first() == too_late
  tab.press_in("File this revision", "enter")
  expect filings(tab)[0] == "No. 2, Evening 62,500 Stands"
}

test "Space that's held down, and repeats as the cycle closes, files nothing" {
  tab = file_on_monday()
  revise(tab, "19,000")
  wait_until(march_at(1, "12:59"))
  tab.focus("File this revision")
  tab.key_down("space")
  tab.key_repeat("space")
  wait_until(march_at(1, "13:00"))
  tab.key_repeat("space")
  tab.key_up("space")
  expect filings(tab).size == 1 and notices(tab).first() == too_late
  tab.press("space")
  expect filings(tab)[0] == "No. 2, Evening 62,500 Stands"
}

type Input = space | enter | shift | mouse | finger

fn hold(tab: BrowserTab, input: Input) {
  match input {
    :mouse => {
      tab.hover("File this revision")
      tab.pointer_down()
    }
    :finger => tab.finger_down("File this revision", 20.0, 10.0)
    else => tab.key_down(input.name)
  }
}

fn repeat(tab: BrowserTab, input: Input) {
  if input is not (:mouse | :finger) { tab.key_repeat(input.name) }
}

fn release(tab: BrowserTab, input: Input) {
  match input {
    :mouse => tab.pointer_up()
    :finger => tab.finger_up()
    else => tab.key_up(input.name)
  }
}

test "a press belongs to the cycle that it began in, whatever else goes down before it ends" {
  set_time_limit(120s)
  (press, other) = each<(Input, Input?)>(
    (:space, none),
    (:space, :shift),
    (:space, :mouse),
    (:space, :finger),
    (:mouse, none),
    (:mouse, :shift),
    (:mouse, :space),
    (:finger, none),
    (:finger, :shift),
    (:finger, :space),
  )
  tab = file_on_monday()
  revise(tab, "19,000")
  wait(1s)
  tab.focus("File this revision")
  hold(tab, press)
  is_too_late = each(true, false)
  wait_until(march_at(1, if is_too_late { "13:00" } else { "12:59" }))
  repeat(tab, press)
  if other is some(input) {
    hold(tab, input)
    repeat(tab, input)
  }

  release(tab, press)
  if is_too_late {
    expect filings(tab).size == 1 and notices(tab).first() == too_late
  } else {
    expect filings(tab) == ["No. 2, Timely 62,500 Stands", "No. 1, Timely 61,500 Replaced"]
  }
}

test "Enter that's held down doesn't try again in the cycle that its refusal brings up" {
  tab = file_on_monday()
  revise(tab, "19,000")
  tab.focus("File this revision")
  set_clock(march_at(1, "13:00"))
  hold(tab, :enter)
  for _ in 0..2 { repeat(tab, :enter) }
  release(tab, :enter)
  expect filings(tab).size == 1 and notices(tab) == [too_late]
}
