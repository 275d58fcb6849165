import test_tabs { open_tab }

with test_tabs

test "clicking and typing at random never breaks the page" { open_tab("/").run_random_steps(150) }
