import test_tabs { css, open_tab }
import ./steps { mend_example, move_on, open_filed }

with test_tabs

test "clicking and typing at random never breaks the page" {
  set_time_limit(480s)
  open_tab("/").run_random_steps(150)
}

test "every step fits the window, from a phone to a desktop" {
  set_time_limit(120s)
  tab = open_filed()
  move_on(tab, "Intraday 2")
  for width in [360, 820, 1180] {
    tab.resize(width, 800)
    for step in Step.all {
      tab.click(step.label)
      expect not tab.overflows_horizontally(css("html"))
      expect not tab.overflows_horizontally(css(":has(> table)"))
    }
  }
}

test "on a phone, a bar counts the problems that are out of sight" {
  tab = open_tab("/")
  tab.resize(390, 800)
  expect tab.is_visible("2 problems to mend")
  mend_example(tab)
  expect tab.count(css(".problem-bar")) == 0
}

test "in every step, the Priority heading starts where its fields do" {
  tab = open_tab("/")
  tab.click(Step.all[each(0..Step.all.size)].label)
  heading = tab.bounding_box(css("th", text: "Priority"))
  words = tab.bounding_box(css("th button", text: "Priority"))
  for field in tab.bounding_boxes(css("td .priority, td .rank")) {
    expect (field.x - words.x).abs() <= 8.0 and field.x - heading.x <= 16.0
  }
}
