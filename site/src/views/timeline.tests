import test_tabs { css, open_tab, role, wait }
import ../device { DeviceClock, TestClock, file_on_monday, march_at, wait_until }
import ../rules/cycle { Cycle }
import ../steps {
  current_cycle, deliveries, enter, fairview, file_revision, flowed, glassworks, lakeport, move_on,
  open_filed, problems,
}

with test_tabs

test "the day moves on only if that's confirmed, and never goes back" {
  tab = open_filed()
  tab.click("Intraday 2")
  expect tab.has_text(css("dialog"), "By 6 pm, 9 of the day's 24 hours will have flowed")
  tab.click("Cancel")
  expect current_cycle(tab) == "Timely"
  move_on(tab, "Intraday 2")
  tab.reload()
  expect current_cycle(tab) == "Intraday 2" and tab.is_disabled("Intraday 1")
  expect flowed(tab).join(" ") == "6,750 2,250 2,700 4,500 1,800 2,250 2,813"
  expect tab.is_disabled("Remove {lakeport}") and tab.is_disabled("Contract for {lakeport}")
}

test "the keyboard can find out when the current cycle is due" {
  tab = open_tab("/")
  tab.press_in("Evening", "shift+tab")
  wait(1s)
  expect tab.texts(role(:tooltip)) == ["Due by 1 pm the day before, and in effect from 9 am"]
}

table hours(cycle: Cycle) -> Str {
  :timely     => "Due by 1 pm the day before, and in effect from 9 am"
  :evening    => "Due by 6 pm the day before, and in effect from 9 am"
  :intraday_1 => "Due by 10 am, and in effect from 2 pm"
  :intraday_2 => "Due by 2:30 pm, and in effect from 6 pm"
  :intraday_3 => "Due by 7 pm, and in effect from 10 pm"
}

test "Tab reaches every cycle and its hours, and Enter offers only a later one" {
  tab = open_tab("/")
  chosen = Cycle.all[each(0..Cycle.all.size)]
  if chosen != :timely { move_on(tab, chosen.label) }
  tab.focus("Next day")
  for cycle in Cycle.all.reversed() {
    tab.press("shift+tab")
    wait(1s)
    expect tab.texts(role(:tooltip)) == [hours(cycle)]
    tab.press("enter")
    expect tab.count(css("dialog")) == if cycle.is_after(chosen) { 1 } else { 0 }
    if cycle.is_after(chosen) { tab.press("escape") }
  }
}

test "the question says how much will have flowed" {
  tab = open_filed()
  (cycle, flowing) = each(
    ("Evening", "No gas will have flowed, so anything can still be revised."),
    (
      "Intraday 1",
      "By 2 pm, 5 of the day's 24 hours will have flowed, and that gas can't be taken back.",
    ),
  )
  tab.click(cycle)
  expect tab.is_visible("{flowing} The day can't go back.")
}

test "a revision below what has flowed is caught, and can be raised to it" {
  tab = open_filed()
  move_on(tab, "Intraday 1")
  enter(tab, "Quantity for {lakeport}", "3,749")
  tab.click("Balance all")
  expect problems(tab) == ["Too late for {lakeport}"]
  expect tab.is_visible("It asks for 3,749, but 3,750 has already flowed.")
  expect tab.attribute("Quantity for {lakeport}", "aria-invalid") == "true"
  tab.click("Review and file")
  expect tab.is_disabled("File this revision")
  tab.click("Trial cutback")
  expect tab.has_text(css(".alert"), "contradicts gas that has already flowed")
  expect tab.count(css(".strand .lost")) == 0
  tab.click("Raise it to 3,750")
  expect tab.count(css(".strand .lost")) > 0
  tab.click("Request")
  expect tab.attribute("Quantity for {lakeport}", "aria-invalid") != "true"
  file_revision(tab)
  move_on(tab, "Intraday 3")
  expect flowed(tab)[..2] == ["3,750", "3,250"]
  expect tab.texts(css(".stop strong:has(.filed)")) == ["Timely", "Intraday 1"]
}

test "changes that were never filed are caught once the gas has moved" {
  tab = open_filed()
  tab.click("Request")
  tab.click("Remove {fairview}")
  tab.type("Contract for {glassworks}", "Peaking")
  tab.click("Intraday 1")
  expect tab.has_text(css("dialog"), "Your latest changes aren't filed")
  tab.click("Move on")
  tab.click("Bring it back at 1,250")
  tab.click("Put it back on Annual")
  expect deliveries(tab).has(fairview) and problems(tab) == ["Sage Basin has 4,824 too much"]
}

test "a button that puts a delivery back on its contract says if it raises it too" {
  tab = open_filed()
  tab.click("Request")
  tab.type("Contract for {glassworks}", "Peaking")
  (drafted, label) =
    each(("999", "Put it back on Annual, at 1,000"), ("1,000", "Put it back on Annual"))
  enter(tab, "Quantity for {glassworks}", drafted)
  move_on(tab, "Intraday 1")
  tab.click(label)
  expect tab.value("Quantity for {glassworks}") == "1,000"
}

test "Undo can't get round gas that has flowed" {
  tab = open_filed()
  move_on(tab, "Intraday 1")
  tab.click("Undo")
  tab.click("Undo")
  expect problems(tab).has("Too late for {glassworks}")
}

test "a trial spares what has flowed, and says if the limit can't be met" {
  tab = open_filed()
  move_on(tab, "Intraday 2")
  tab.click("Trial cutback")
  enter(tab, "could carry only", "15,000")
  expect tab.is_visible(
    "4 deliveries would shrink, by 25,500 in all. The stretch would still be 300 over, since 15,300 has already flowed."
  )
  expect tab.texts(css(".trial .left"))[..4] == ["6,750", "4,500", "1,800", "2,250"]
  expect tab.count(css(".effect", text: "Cut to what has flowed")) == 4
  expect tab.texts(css(".rung"))[..2] == ["Flowed 15,300", "Essential 11,250"]
}

test "if nothing was filed, nothing has flowed" {
  tab = open_tab("/")
  move_on(tab, "Intraday 3")
  tab.click("Remove {lakeport}")
  expect flowed(tab) == []
}

test "the next day starts from this one's deliveries, with nothing filed or flowed" {
  tab = open_filed()
  move_on(tab, "Intraday 3")
  tab.click("Next day")
  tab.click("Start")
  expect tab.is_visible("For the gas day of Wednesday, March 3, 2027")
  expect current_cycle(tab) == "Timely" and flowed(tab) == [] and deliveries(tab).size == 7
  tab.click("Review and file")
  expect tab.is_visible("Ready for the Timely cycle")
}

test "after a week away, the next day is today" with DeviceClock = TestClock {} {
  tab = file_on_monday()
  wait_until(march_at(8, "09:00"))
  tab.click("Next day")
  expect tab.is_visible("Start the request for Monday, March 8, 2027, in Intraday 1?")
}

test "once a cut has taken all that it can, the trial says so" {
  tab = open_filed()
  move_on(tab, "Intraday 2")
  tab.click("Trial cutback")
  enter(tab, "could carry only", "0")
  tab.click("Apply this cut to my request")
  expect tab.is_visible("All 15,300 has already flowed, so none of it can be cut.")
  tab.click("Review it for filing")
  expect tab.is_visible("Ready for the Intraday 2 cycle")
}
