import test_tabs { css }
import ../example/teams { clinic, food, shelter }
import ./visits {
  answer, answer_for_row, asked, codes, ledger, open_names, open_with_sheets, show_coded_reports,
  show_sheet,
}

with test_tabs

test "a spelling is asked about once, and each of its rows is named with its sheet" {
  set_time_limit(120s)
  tab = open_with_sheets([("Clinic", clinic), ("Shelter", shelter), ("Food", food)])
  tab.click("Confirm")
  expect open_names(tab) == ["Aliabad", "Deh Naw"]
  expect tab.texts(css(".written-rows b")) == ["Row 3 of Clinic"]
  answer(tab, "Aliabad, XA0103002")
  expect tab.texts(css(".written-rows b")) == ["Row 4 of Clinic", "Row 3 of Shelter"]
  answer_for_row(tab, "3 of Shelter", "Deh Now, XA0102001")
  expect ledger(tab) == "90 85 5 0 0"
}

test "the coded reports on screen name their sheets, and can be searched by them" {
  set_time_limit(120s)
  tab = open_with_sheets([("Clinic", clinic), ("Food", food)])
  show_coded_reports(tab)
  expect tab.texts(css("tbody td:first-child small")) == [
    "Row 2 of Clinic",
    "Row 3 of Clinic",
    "Row 4 of Clinic",
    "Row 2 of Food · Convoy",
    "Row 3 of Food · Convoy",
  ]
  tab.type(css("input[type=search]"), "food")
  tab.press("enter")
  expect codes(tab) == ["XA0202004", "XA0202001"]
  tab.click("Review row 3 of Food")
  expect asked(tab) == "Which village is Barfak?"
}

test "Correct has its row's own headings, and changes only that sheet" {
  set_time_limit(120s)
  tab = open_with_sheets([("Clinic", clinic), ("Shelter", shelter)])
  for target in ["Results", "Coded reports", "Correct row 2 of Shelter"] { tab.click(target) }
  expect tab.texts(css("dialog h2")) == ["Correct row 2 of Shelter"]
  expect tab.texts(css("dialog label"))
    == ["HH", "Settlement", "District", "Province", "People", "Need"]
  tab.type("HH", "41")
  for target in ["Save the correction", "Paste"] { tab.click(target) }
  expect tab.value("Reports").lines() == shelter.replace("40;", "41;").lines()
  show_sheet(tab, "Clinic")
  expect tab.value("Reports") == clinic
}

test "Paste names a row's sheet once another has text" {
  set_time_limit(120s)
  tab = open_with_sheets([("Other", ""), ("Shelter", shelter)])
  expect tab.texts(css(".source .alert")) == ["Left out as the sheet’s own totals: row 4."]
  show_sheet(tab, "Other")
  tab.paste("Reports", "Village,HH\nBagh,1,200")
  expect tab.has_text(css(".source .alert"), "Other: Row 2 has 3 cells")
  show_sheet(tab, "Shelter")
  expect tab.texts(css(".source .alert"))
    == ["Left out as the sheet’s own totals: row 4 of Shelter."]
}
