import test_tabs { css, open_tab }
import ../rules/example
import ../rules/helpers { monday_morning }
import ../rules/saved { Saved }
import ../steps {
  add_from_sage_basin, deliveries, enter, fairview, file_revision, fill, flowed, from_salt_dome,
  lakeport, move_on, open_filed, open_saved,
}

with test_tabs

test "each delivery shows its fuel, and what has to be put in for it" {
  tab = open_tab("/")
  expect tab.texts(css(".deliveries .fuel"))
    == ["462 2.50%", "94 1.55%", "65 0.90%", "146 1.20%", "123 2.50%", "73 1.20%", "72 0.95%"]

  enter(tab, "Quantity for {lakeport}", "9750")
  expect tab.value("Quantity for {lakeport}") == "9,750"
  expect tab.texts(css(".deliveries .receipt"))
    == ["10,000", "6,094", "7,265", "12,146", "4,923", "6,073", "7,572"]
}

test "what isn't a quantity is turned down, with the reason" {
  tab = open_tab("/")
  enter(tab, "Quantity for {lakeport}", each("", "-1", "12.5", "lots", "1000000"))
  expect tab.value("Quantity for {lakeport}") == "18,000"
  expect tab.has_text(css(".toast"), "Enter a whole number from 0 to 999,999.")
  expect tab.is_disabled("Undo")
}

test "a new delivery previews its fuel, and joins the table" {
  tab = open_tab("/")
  tab.click("Add a delivery")
  tab.type("From", "Salt Dome")
  tab.type("To", "Glassworks")
  tab.type("Contract", "Peaking (2,500 free)")
  tab.type(css("dialog .priority"), "4 · Low")
  tab.type("Quantity to deliver, in Dth", "1,981")
  expect tab.is_visible("Put in 2,000, of which 19 (0.95%) is kept as fuel.")
  tab.click("Add")
  expect deliveries(tab).last() == "Glassworks from Salt Dome"
  expect tab.value("Contract for Glassworks from Salt Dome") == "peaking"
  expect tab.value("Priority for Glassworks from Salt Dome") == "4"
  expect tab.value("Quantity for Glassworks from Salt Dome") == "1,981"
}

test "a new delivery is offered each contract, with the room that the draft leaves on it" {
  tab = open_filed()
  tab.click("Request")
  enter(tab, "Quantity for Lakeport City from Salt Dome", "10,000")
  for label in ["Balance all", "Add a delivery"] { tab.click(label) }
  expect tab.texts(css("dialog label:nth-of-type(3) option"))
    == ["Annual (4,000 free)", "Winter (2,000 free)", "Peaking (full)"]
  tab.type("From", "Antelope Plant")
  tab.type("To", "Glassworks")
  tab.type("Quantity to deliver, in Dth", "1,000")
  expect tab.is_visible("Put in 1,016, of which 16 (1.60%) is kept as fuel.")
}

test "a delivery can't be added without a quantity, or against the flow" {
  tab = open_tab("/")
  tab.click("Add a delivery")
  tab.click("Add")
  expect tab.is_visible("Enter a whole number from 0 to 999,999.")
  tab.type("Quantity to deliver, in Dth", "5")
  tab.type("From", "Salt Dome")
  tab.type("To", "Mesa Power")
  tab.click("Add")
  expect tab.is_visible("Gas only flows east, so it can't reach Mesa Power from Salt Dome.")
  tab.click("Cancel")
  expect deliveries(tab).size == 7
}

test "changes can be undone and redone, by button or by key" {
  tab = open_tab("/")
  tab.type("Priority for {lakeport}", "5 · First to go")
  tab.click("Remove {fairview}")
  expect not deliveries(tab).has(fairview)
  tab.click("Undo")
  expect deliveries(tab)[1] == fairview
  tab.press("ctrl+z")
  expect tab.value("Priority for {lakeport}") == "1" and tab.is_disabled("Undo")
  tab.click("Redo")
  expect tab.value("Priority for {lakeport}") == "5"
  tab.press_in("Request", "ctrl+shift+z")
  expect not deliveries(tab).has(fairview)
}

test "an entry that changes nothing isn't a step to undo" {
  tab = open_tab("/")
  enter(tab, "Quantity for {lakeport}", "18000")
  expect tab.is_disabled("Undo")
}

test "a full request says that it's full, and is shown in pages" {
  set_time_limit(120s)
  var saved = Saved(monday_morning, example.request())
  fill(edit saved, max_deliveries - 2, 999_999)
  tab = open_saved(saved)
  for _ in 0..2 {
    tab.click("Add a delivery")
    tab.type("Quantity to deliver, in Dth", "999,999")
    tab.click("Add")
  }

  expect tab.is_disabled("Add a delivery") and deliveries(tab).size == 25
  expect tab.has_text(css(".deliveries"), "A request can't have more than 100 deliveries.")
  tab.click("Balance all")
  expect tab.texts(css(".ledger dd")) == ["95,447,055", "2,385,648", "93,061,407", "0"]
}

test "a new delivery isn't taken for a filed one that has left the draft" {
  tab = open_filed()
  tab.click("Request")
  tab.click("Remove {from_salt_dome}")
  if each(false, true) { tab.reload() }
  add_from_sage_basin(tab, "Elk River Power", "2,400")
  move_on(tab, "Intraday 1")
  expect flowed(tab).last() == "0"
  tab.click("Bring it back at 1,563")
  expect deliveries(tab)[6..] == ["Elk River Power from Sage Basin", from_salt_dome]
}

test "a new delivery isn't taken for a filed one that was undone" {
  tab = open_filed()
  tab.click("Request")
  add_from_sage_basin(tab, "Elk River Power", "2,400")
  file_revision(tab)
  tab.click("Undo")
  tab.click("Undo")
  tab.click("Request")
  add_from_sage_basin(tab, "Elk River Power", "1,000")
  tab.click("Review and file")
  expect tab.texts(css(".change")) == ["New", "Withdrawn"]
}
