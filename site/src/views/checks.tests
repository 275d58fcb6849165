import test_tabs { css, open_tab }
import ../rules/helpers { monday_morning, sound_request }
import ../rules/saved { Saved }
import ../steps {
  enter, fairview, fill, glassworks, lakeport, mend_example, move_on, open_filed, open_saved,
  problems,
}

with test_tabs

test "the example opens with its totals and its two mistakes" {
  tab = open_tab("/")
  expect tab.texts(css(".ledger dd")) == ["62,316", "1,035", "61,500", "219"]
  expect tab.texts(css(".total dt")) == ["Short by"]
  expect problems(tab) == ["The Winter contract is overloaded", "Antelope Plant is 219 short"]
  expect tab.is_visible("It's 2,800 over its limit.")
  expect tab.texts(css(".contract p"))
    == ["Annual 31,200 of 40,000", "Winter 22,800 of 20,000", "Peaking 7,500 of 10,000"]
  expect tab.texts(css(".source .sum")) == [
    "36,000 out + 744 fuel = 36,744",
    "18,000 out + 219 fuel = 18,219",
    "7,500 out + 72 fuel = 7,572",
  ]
  expect tab.texts(css(".source .status")) == ["Balanced", "219 short", "Balanced"]
}

test "each problem's button does what it says" {
  tab = open_tab("/")
  mend_example(tab)
  expect tab.value("Contract for {glassworks}") == "annual"
  expect tab.value("Put in at Antelope Plant") == "18,219"
  expect tab.is_visible("Every check passes.")
  expect tab.texts(css(".ledger dd")) == ["62,535", "1,035", "61,500", "0"]
}

test "totals that agree aren't enough, if the gas is at the wrong source" {
  tab = open_tab("/")
  tab.click("Move Glassworks to Annual")
  enter(tab, "Put in at Salt Dome", "7,791")
  expect tab.texts(css(".total dd")) == ["0"]
  expect problems(tab) == ["Antelope Plant is 219 short", "Salt Dome has 219 too much"]
  expect tab.texts(css(".source .status")) == ["Balanced", "219 short", "219 too much"]
  tab.click("Balance all")
  expect problems(tab) == [] and tab.is_disabled("Balance all")
}

test "each source's field sets that source alone" {
  tab = open_tab("/")
  enter(tab, "Put in at Sage Basin", "36,745")
  enter(tab, "Put in at Antelope Plant", "18,217")
  expect tab.texts(css(".source .status")) == ["1 too much", "2 short", "Balanced"]
}

test "no move is offered for a delivery whose gas is flowing" {
  tab = open_filed()
  move_on(tab, "Evening")
  enter(tab, "Quantity for Mesa Power from Sage Basin", "2,000")
  enter(tab, "Quantity for Elk River Power from Antelope Plant", "14,001")
  expect tab.is_visible("Move Fertilizer Works to Annual")
  move_on(tab, "Intraday 1")
  expect tab.is_visible("It's 1 over its limit. Lower a delivery, or split it between contracts.")
}

test "a contract may be exactly full" {
  tab = open_tab("/")
  mend_example(tab)
  enter(tab, "Quantity for {fairview}", "10,000")
  tab.click("Balance all")
  expect problems(tab) == []
  enter(tab, "Quantity for {fairview}", "10,001")
  expect tab.is_visible("It's 1 over its limit. Lower a delivery, or split it between contracts.")
}

test "a full request has to make room before a delivery that has flowed can come back" {
  var saved = Saved(monday_morning, sound_request()), without = sound_request()
  expect saved.file(saved.seen(), sound_request(), monday_morning) succeeds
  without.remove(2)
  saved.revise(without)
  fill(edit saved, 100, 0)
  expect saved.advance(saved.seen(), :intraday_1) succeeds

  tab = open_saved(saved)
  expect tab.is_visible(
    "It's been removed, but 1,250 has already flowed. Remove another delivery to make room for it."
  )
  expect not tab.is_visible("Bring it back at 1,250")
  tab.click(css(".deliveries tr:last-child button[aria-label^=Remove]"))
  tab.click("Bring it back at 1,250")
  expect problems(tab) == ["Sage Basin has 4,824 too much"]
}

test "an entry that's still being typed counts before a button is pressed" {
  tab = open_tab("/")
  tab.type("Quantity for {lakeport}", "9750")
  tab.click("Balance all")
  expect tab.value("Put in at Sage Basin") == "28,282"
}

test "a press on one move doesn't make another, if what was typed changes the offer" {
  tab = open_tab("/")
  enter(tab, "Quantity for Elk River Power from Antelope Plant", "13,000")
  tab.type("Quantity for Elk River Power from Antelope Plant", "14,001")
  tab.hover("Move Glassworks to Annual")
  tab.pointer_down()
  tab.pointer_up()
  expect tab.value("Contract for Fertilizer Works from Antelope Plant") == "winter"
  expect tab.is_visible("Move Fertilizer Works to Annual")
}

test "a contract's bar shows its load, and its excess" {
  tab = open_tab("/")
  whole = tab.bounding_box(css(".contract:nth-of-type(1) .gauge")).width
  annual = tab.bounding_box(css(".contract:nth-of-type(1) .within")).width
  winter_excess = tab.bounding_box(css(".contract:nth-of-type(2) .excess")).width
  expect ((annual / whole).to_fixed(2), (winter_excess / whole).to_fixed(2)) == ("0.78", "0.12")
}
