import test_tabs { css, open_tab }
import ../steps { enter, fairview, glassworks }

with test_tabs

test "every stretch shows its flow, which follows the form" {
  tab = open_tab("/")
  expect tab.texts(css(".tag")).join(" ")
    == "28,800 40,800 30,300 36,000 18,000 7,500 7,200 6,000 12,000 6,000 25,500 4,800"
  enter(tab, "Quantity for {glassworks}", "0")
  expect tab.texts(css(".tag")).join(" ")
    == "24,000 36,000 25,500 31,200 18,000 7,500 7,200 6,000 12,000 6,000 25,500 0"
}

test "each source shows what's put in, and is marked if that's wrong" {
  tab = open_tab("/")
  expect tab.texts(css(".source-mark .note")) == ["36,744 in", "18,000 in", "7,572 in"]
  expect tab.texts(css(".source-mark.is-off .note")) == ["18,000 in"]
}

test "pointing at a delivery picks out its route" {
  tab = open_tab("/")
  tab.hover("Quantity for {fairview}")
  expect tab.count(css(".strand:not(.is-dim)")) == 3 and tab.count(css(".strand.is-dim")) == 21
  tab.hover(css("h1"))
  expect tab.count(css(".strand.is-dim")) == 0
}

test "the keyboard can pick out a route too" {
  tab = open_tab("/")
  tab.focus("Quantity for {fairview}")
  expect tab.count(css(".strand:not(.is-dim)")) == 3 and tab.count(css(".strand.is-dim")) == 21
  tab.focus("Add a delivery")
  expect tab.count(css(".strand.is-dim")) == 0
}

test "the map doesn't stay dimmed once the row that was pointed at has gone" {
  tab = open_tab("/")
  tab.click("Remove Lakeport City from Salt Dome")
  tab.click("Undo")
  expect tab.count(css(".strand.is-dim")) == 0
}

test "in either table with fields, a route stands out just while the pointer or the focus is on it" {
  tab = open_tab("/")
  tab.press_in(each("Request", "Trial cutback"), "enter")
  field = "Priority for {fairview}"
  is_pointer = each(true, false)
  if is_pointer { tab.hover(field) } else { tab.focus(field) }
  expect tab.count(css(".strand:not(.is-dim)")) == 3

  // The row is left, or its whole table goes.
  if each(true, false) {
    if is_pointer { tab.hover(css("h1")) } else { tab.focus("Next day") }
  } else {
    tab.press_in("Review and file", "enter")
    tab.hover(css("h1"))
  }

  expect tab.count(css(".strand.is-dim")) == 0
}

test "each station shows the share that it keeps" {
  expect open_tab("/").texts(css(".station text")).join(" ")
    == "Red Butte 0.90% fuel Cottonwood 0.65% fuel Prairie Hub 0.55% fuel Millbrook 0.40% fuel"
}
