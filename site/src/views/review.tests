import test_tabs { css, open_tab }
import ../steps {
  deliveries, enter, fairview, file_revision, glassworks, lakeport, mend_example, move_on,
  open_filed,
}

with test_tabs

test "a request can be filed only once its problems are mended" {
  tab = open_tab("/")
  tab.click("Review and file")
  expect tab.is_visible("Mend 2 problems before you file") and tab.is_disabled("File this request")
  mend_example(tab)
  expect tab.is_visible("Ready for the Timely cycle")
  expect tab.is_visible("62,535 put in = 61,500 taken out + 1,035 fuel")
  expect tab.texts(css(".review .receipt")).join(" ")
    == "18,462 6,094 7,265 12,146 4,923 6,073 7,572"
  expect tab.texts(css(".review .fuel")).join(" ") == "462 94 65 146 123 73 72"
  expect tab.texts(css(".review .taken")).join(" ") == "18,000 6,000 7,200 12,000 4,800 6,000 7,500"
  expect tab.texts(css(".review .on")).join(" ")
    == "Annual Annual Annual Winter Annual Winter Peaking"
  expect tab.texts(css(".review .rank")).join(", ")
    == "1 · Essential, 1 · Essential, 3 · Normal, 2 · High, 4 · Low, 5 · First to go, 2 · High"
  tab.click("File this request")
  expect tab.is_visible("This request is on file")
  expect tab.texts(css(".filing")) == ["No. 1, Timely 61,500 Dth for the day, in effect from 9 am"]
}

test "a revision lists what it changes, and replaces the first request" {
  tab = open_filed()
  tab.click("Request")
  enter(tab, "Quantity for {lakeport}", "9,750")
  tab.type("Priority for {glassworks}", "2 · High")
  tab.type("Contract for {glassworks}", "Peaking")
  enter(tab, "Quantity for {glassworks}", "0")
  tab.click("Remove {fairview}")
  tab.click("Balance all")
  tab.click("Review and file")
  expect tab.texts(css(".change"))
    == ["Was 18,000", "Was 4,800, on Annual, priority 4", "Withdrawn"]
  expect tab.texts(css(".review .taken")).join(" ") == "9,750 7,200 12,000 0 6,000 7,500 0"
  tab.click("File this revision")
  expect tab.texts(css(".list .badge")) == ["Stands", "Replaced"]
  expect tab.texts(css(".filing small"))[0].starts_with("42,450 Dth")
  expect tab.count(css(".change")) == 0
}

test "changes can be discarded, to go back to what's on file" {
  tab = open_filed()
  tab.click("Request")
  tab.click("Remove {fairview}")
  tab.click("Review and file")
  tab.click("Discard changes")
  expect tab.is_visible("This request is on file")
}

test "discarding goes back to the latest filing, and not to the first" {
  tab = open_filed()
  tab.click("Request")
  enter(tab, "Quantity for {lakeport}", "9,750")
  file_revision(tab)
  tab.click("Undo")
  tab.click("Discard changes")
  expect tab.is_visible("This request is on file")
    and tab.texts(css(".review .taken"))[0] == "9,750"
}

test "an empty revision can be filed, to withdraw everything" {
  tab = open_filed()
  tab.click("Request")
  for name in deliveries(tab) { tab.click("Remove {name}") }
  file_revision(tab)
  expect tab.texts(css(".filing small"))[0].starts_with("0 Dth")
}

test "an empty first request can't be filed" {
  tab = open_tab("/")
  for name in deliveries(tab) { tab.click("Remove {name}") }
  expect tab.is_visible("There are no deliveries yet. Add one to begin.")
  tab.click("Balance all")
  tab.click("Review and file")
  expect tab.is_visible("There's nothing to file yet") and tab.is_disabled("File this request")
}

test "a download has what was filed, and not the draft" {
  tab = open_filed()
  tab.click("Undo")
  tab.click("Undo")
  tab.click("Download no. 1")
  file = tab.downloads()[0]
  lines = file.text().replace("\"", "").lines()
  expect file.name == "gas-request-2027-03-02-1.csv" and lines.size == 8
  expect lines[0] == "Gas day,Cycle,From,To,Contract,Priority,Put in,Fuel,Delivered"
  expect lines[5] == "2027-03-02,Timely,Sage Basin,Glassworks,Annual,4,4923,123,4800"
}

test "each filing is listed and downloaded with its own cycle, however far the day has gone" {
  tab = open_filed()
  move_on(tab, "Intraday 1")
  enter(tab, "Quantity for {lakeport}", "9,750")
  file_revision(tab)
  move_on(tab, "Intraday 3")
  tab.click("Review and file")
  expect tab.texts(css(".filing")) == [
    "No. 2, Intraday 1 53,250 Dth for the day, in effect from 2 pm",
    "No. 1, Timely 61,500 Dth for the day, in effect from 9 am",
  ]

  tab.click("Download no. 1")
  tab.click("Download no. 2")
  expect tab.downloads().map(file => file.name)
    == ["gas-request-2027-03-02-1.csv", "gas-request-2027-03-02-2.csv"]
  expect tab.downloads().map(file => "{file.text().replace("\"", "").lines()[1]}") == [
    "2027-03-02,Timely,Sage Basin,Lakeport City,Annual,1,18462,462,18000",
    "2027-03-02,Intraday 1,Sage Basin,Lakeport City,Annual,1,10000,250,9750",
  ]
}
