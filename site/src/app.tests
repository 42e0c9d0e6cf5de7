import test_tabs { css, open_tab }

with test_tabs

test "a wrong address leads back to the start" {
  tab = open_tab("/nowhere")
  tab.click("Back to the start")
  expect tab.is_visible("Try it with an example")
}

test "every screen fits a phone" {
  set_time_limit(120s)
  tab = open_tab("/")
  tab.resize(360, 740)
  for target in [
    "Paste",
    "Try it with an example",
    "Tune",
    "Confirm",
    "Results",
    "Coded reports",
    "Learned spellings",
  ] {
    tab.click(target)
    expect not tab.overflows_horizontally(css("html"))
  }
}

test "clicking at random breaks nothing" {
  set_time_limit(300s)
  tab = open_tab("/")
  tab.click("Try it with an example")
  tab.click(each("Tune", "Confirm", "Results"))
  tab.run_random_steps(40)
  expect tab.is_visible("Place Name Matcher")
}
