import test_tabs { open_tab }

with test_tabs

const one_report = "Village,HH\nBagh,12"

test "a burst of typing is one step, and clearing it is another" {
  tab = open_tab("/")
  tab.type("Reports", one_report)
  tab.click("Clear the reports")
  tab.click("Undo")
  expect tab.value("Reports") == one_report
  tab.click("Undo")
  expect tab.value("Reports") == "" and tab.is_disabled("Undo")
  tab.click("Redo")
  expect tab.value("Reports") == one_report
}

test "starting over asks first, and can be undone" {
  tab = open_tab("/")
  tab.type("Reports", one_report)
  tab.click("Start over")
  tab.click("Cancel")
  expect tab.value("Reports") == one_report
  tab.click("Start over")
  tab.click("Remove everything")
  expect tab.value("Reports") == ""
  tab.click("Undo")
  expect tab.value("Reports") == one_report
}

test "Undo can't erase what another tab has done" {
  (first, second) = (open_tab("/"), open_tab("/"))
  first.type("Reports", one_report)
  second.type("Gazetteer", "Province")
  expect first.value("Gazetteer") == "Province" and second.value("Reports") == one_report
  expect first.is_disabled("Undo")
}

test "work goes on when the browser has no room to save it" {
  tab = open_tab("/")
  tab.set_storage_full(true)
  tab.type("Reports", one_report)
  expect tab.is_visible("1 report of 12 households")
}
