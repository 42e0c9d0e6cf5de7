import test_tabs { BrowserTab, css, open_tab }
import ./visits {
  answer, answer_for_row, codes, correct, ledger, limit_to_row, open_with, replace_reports,
  show_coded_reports,
}

with test_tabs

test "correcting a report's district lets its village be matched" {
  set_time_limit(120s)
  tab = open_with("Darwan,Shorab,Bagh,1\nDarwan,Shorab,Qala,20", "Confirm")
  tab.click("Correct row 3")
  tab.type("Households", "999")
  tab.click("Cancel")
  expect ledger(tab) == "21 1 20 0 0"

  correct(tab, "3", [("District", "Markaz")])
  expect ledger(tab) == "21 21 0 0 0"
  tab.click("Undo")
  expect ledger(tab) == "21 1 20 0 0"
}

// This one saves with Enter, where `correct` presses the button.
test "a corrected count joins the totals" {
  set_time_limit(120s)
  tab = open_with(",,Qala,about 40\n,,Bagh,", "Results")
  tab.click("Coded reports")
  tab.click("Correct row 2")
  tab.type("Households", "40")
  tab.press("enter")
  expect ledger(tab) == "40 40 0 0 0"
  tab.click("Enter a count")
  tab.type("Households", "2")
  tab.press("enter")
  expect ledger(tab) == "42 40 0 0 2" and not tab.is_visible("Enter a count")
}

test "a half-made choice for one row is dropped when that row is corrected" {
  set_time_limit(120s)
  tab = open_with("Darwan,Markaz,Upper,5", "Confirm")
  limit_to_row(tab, "2")
  tab.click("Qala, V2")
  correct(tab, "2", [("Households", "6")])
  expect tab.is_disabled("Confirm answer")
}

test "correcting one of two identical rows leaves the other where it was picked to be" {
  set_time_limit(120s)
  tab = open_with("Darwan,Shorab,Aliabad,10\nDarwan,Shorab,Aliabad,10", "Confirm")
  for option in ["Aliabad, V4", "Aliabad, V5"] { answer(tab, option) }
  expect codes(tab) == ["V4", "V5"]

  correct(tab, "2", [("Households", "12")])
  expect codes(tab) == ["V4", "V5"] and ledger(tab) == "22 22 0 0 0"
  tab.click("Undo")
  expect codes(tab) == ["V4", "V5"] and ledger(tab) == "20 20 0 0 0"
}

test "the dialog closes if another tab takes its report away" {
  tab = open_with(",,Kotal,5", "Confirm")
  tab.click("Correct row 2")
  expect tab.is_visible("Save the correction")
  other = open_tab("/")
  other.click("Clear the reports")
  expect not tab.is_visible("Save the correction")
  other.click("Undo")
  expect not tab.is_visible("Save the correction")
}

test "entering a count doesn't bring back a match that was overruled for that row" {
  set_time_limit(120s)
  tab = open_with("Darwan,Markaz,Qala,5\nDarwan,Markaz,Qala,about 30", "Confirm")
  tab.click(css(".name-row"))
  answer_for_row(tab, "3", "Bagh, V1")
  tab.click("Enter a count")
  tab.type("Households", "30")
  tab.press("enter")
  expect codes(tab) == ["V2", "V1"]
}

test "a correction changes a row's place just if it changes a name, and moves no other row" {
  set_time_limit(300s)
  tab = open_with(
    "Darwan,Shorab,Aliabad,10\nDarwan,Shorab,Aliabad,10\nDarwan,Shorab,Aliabad,7",
    "Confirm",
  )
  for option in ["Aliabad, V4", "Aliabad, V5", "Aliabad, V4"] { answer(tab, option) }
  show_coded_reports(tab)

  // These make twins and part them, both above and below.
  for (row, count) in [(4, 10), (2, 7), (3, 7), (4, 7), (3, 1)] {
    correct(tab, "{row}", [("Households", "{count}")])
    expect codes(tab) == ["V4", "V5", "V4"]
  }

  correct(tab, "2", [("Village", "Warsaj")])
  expect codes(tab) == ["V6", "V5", "V4"]
}

// Returns a tab that's correcting the first of these reports, which has no count.
fn correcting_with_note(rows: Str) -> BrowserTab {
  tab = open_with("", "Paste")
  replace_reports(tab, "Village,HH,Note\n{rows}")
  for target in ["Results", "Enter a count"] { tab.click(target) }
  tab
}

test "a note of several lines keeps them when it's corrected" {
  set_time_limit(120s)
  tab = correcting_with_note("Qala,,\"tents 5\n20 injured\"")
  tab.resize(1200, 900)
  tab.press_in("Note", "ctrl+end")
  tab.press("!")
  for target in ["Save the correction", "Paste"] { tab.click(target) }
  expect tab.value("Reports").contains("tents 5\n20 injured!")
}

test "a correction that would make the sheet unreadable isn't saved" {
  set_time_limit(120s)
  tab = correcting_with_note("Qala,,\nLangar,3,")
  tab.type("Note", ",")
  tab.click("Save the correction")
  expect tab.texts(css("dialog [role=alert]")).size == 1
  for (field, text) in [("Note", "food"), ("HH", "4")] { tab.type(field, text) }
  tab.click("Save the correction")
  expect ledger(tab) == "7 7 0 0 0"
}
