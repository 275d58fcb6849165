// A quantity or a new delivery that's only partly entered.
import test_tabs { css, open_tab, wait }
import ../steps {
  asks_before_leaving, day, lakeport, lakeport_on, new_quantity, open_two_days, tuesday_key,
}

with test_tabs

test "a quantity that's still being typed isn't lost without a question" {
  tab = open_tab("/")
  tab.type("Quantity for {lakeport}", "9750")
  expect asks_before_leaving(tab)
}

test "a stray click doesn't throw away a new delivery" {
  tab = open_tab("/")
  tab.click("Add a delivery")
  tab.type(new_quantity, "5")
  tab.point_at(css("dialog"), -50.0, -50.0)
  tab.pointer_down()
  tab.pointer_up()
  expect tab.count(css("dialog")) == 1 and tab.value(new_quantity) == "5"
  tab.press_in(new_quantity, "escape")
  expect tab.count(css("dialog")) == 0
}

test "in any field of the request, the page asks before it's left just while an entry is unfinished" {
  set_time_limit(120s)
  tab = open_tab("/")
  field = each("Quantity for {lakeport}", "Put in at Salt Dome", new_quantity)
  if field == new_quantity { tab.click("Add a delivery") }
  tab.type(field, "9750")
  expect tab.value(field) == "9750"
  is_finished = each(false, true)
  if is_finished { tab.press("enter") }

  expect asks_before_leaving(tab) == not is_finished
  expect (tab.stored(:unsent, tuesday_key) else "").contains(":9750") == is_finished
}

test "a quantity that's typed back to what it was is finished once the focus leaves" {
  tab = open_tab("/")
  tab.type("Put in at Antelope Plant", "18,000")
  tab.click("Balance all")
  expect tab.value("Put in at Antelope Plant") == "18,219" and not asks_before_leaving(tab)
}

test "a half-typed entry stays with its day where a tap leaves the focus in the field" {
  (tab, _) = open_two_days()
  tab.type("Quantity for {lakeport}", "16,000")
  tab.fire_event(each(css(".day", showing: "Mar 3"), "Next day"), "click")
  wait(1s)
  expect day(tab).starts_with("Wednesday") and tab.value("Quantity for {lakeport}") == "18,000"
  expect lakeport_on(tab, "Mar 2") == "16,000"
}
