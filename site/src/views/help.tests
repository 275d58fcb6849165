import test_tabs { css, open_tab }
import ../steps { deliveries, mend_example, move_on, open_filed, problems }

with test_tabs

test "the example is introduced until it's changed" {
  tab = open_tab("/")
  expect tab.is_visible(css(".welcome"))
  mend_example(tab)
  expect not tab.is_visible(css(".welcome"))
}

test "the help gives each cycle's due time, and says that it's Central" {
  tab = open_tab("/")
  tab.click("How it works")
  help = tab.texts(css("dialog")).join(" ")
  expect help.contains(
    "its cycles. Timely closes at 1 pm the day before, Evening at 6 pm the day before, Intraday 1 at 10 am, Intraday 2 at 2:30 pm and Intraday 3 at 7 pm. All times are US Central"
  )
  expect help.contains("Starting over opens tomorrow, or from 6 pm the day after.")
}

test "the help gives the limits on days, and what starting over keeps" {
  tab = open_tab("/")
  tab.click("How it works")
  for words in ["up to 7 days after today", "At most 40 days are kept", "keeps the earlier ones"] {
    expect tab.has_text(css("dialog"), words)
  }
}

test "the help says how a filing is taken back, and when it can't be" {
  tab = open_tab("/")
  tab.click("How it works")
  for words in [
    "a Take back button",
    "Undo doesn't bring the filing back",
    "more or less of any delivery",
  ] {
    expect tab.has_text(css("dialog"), words)
  }
}

test "starting over asks first, and then erases the day" {
  tab = open_filed()
  move_on(tab, "Intraday 1")
  tab.click("How it works")
  tab.click("Start with an empty form")
  tab.click("Cancel")
  expect deliveries(tab).size == 7
  tab.click("Start with an empty form")
  tab.click("Start over")
  expect deliveries(tab) == [] and problems(tab) == [] and tab.is_disabled("Undo")
  expect tab.texts(css(".stop[aria-current=true] strong")) == ["Timely"]
}

test "a delivery that's added after starting over doesn't take another's place" {
  tab = open_filed()
  tab.click("How it works")
  tab.click("Start with the example")
  tab.click("Start over")
  expect tab.texts(css(".ledger dd")) == ["62,316", "1,035", "61,500", "219"]
  tab.click("Add a delivery")
  tab.type("Quantity to deliver, in Dth", "5")
  tab.click("Add")
  expect deliveries(tab).size == 8
}
