import test_tabs { css, open_tab }

with test_tabs

test "a wrong address leads back to the start" {
  tab = open_tab("/nowhere")
  tab.click("Back to the start")
  expect tab.is_visible("Try it with an example")
}
