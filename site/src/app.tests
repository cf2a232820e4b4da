import test_tabs { css, open_tab }

with test_tabs

test "every tab fits a phone" {
  tab = open_tab("/")
  tab.resize(360, 740)
  tab.click("See next month")
  for section in ["Outline", "Copy and delete 24", "Left out 1"] {
    tab.click(section)
    expect not tab.overflows_horizontally(css("html"))
  }
}

test "clicking and typing at random breaks nothing" {
  set_time_limit(180s)
  open_tab("/").run_random_steps(60)
}
