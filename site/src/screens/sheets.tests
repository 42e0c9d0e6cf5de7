import test_tabs { BrowserTab, css, open_tab }
import ../example/teams { clinic, food, shelter }
import ./visits {
  coded_lines, grand_total, ledger, open_with_sheets, rename_sheet, sheet_list, show_sheet,
}

with test_tabs

fn marked(tab: BrowserTab) -> List<Text> { tab.texts(css("[role=tab]:has(.warned) .sheet-name")) }

test "the sheets are listed with their figures, and those with warnings are marked" {
  set_time_limit(120s)
  tab = open_with_sheets([("Clinic", clinic), ("Shelter", shelter), ("Water", " "), ("Food", food)])
  expect sheet_list(tab) == [
    "Clinic 3 reports of 35 households",
    "Shelter 2 reports of 47 households",
    "Water Empty",
    "Food 2 reports of 8 households",
  ]
  expect marked(tab) == ["Shelter", "Food"] and grand_total(tab) == "7 reports of 90 households"
  show_sheet(tab, "Shelter")
  expect tab.value("Reports") == shelter and tab.value("Households column of the reports") == "HH"
  tab.click("Results")
  expect ledger(tab) == "90 58 32 0 0"
}

test "each change to the sheets is one step of Undo, and outlasts a reload" {
  set_time_limit(120s)
  tab = open_with_sheets([("Clinic", clinic), ("Food", food)])
  before = sheet_list(tab)
  match each(0..4) {
    0 => tab.click("Add a sheet")
    1 => rename_sheet(tab, "Bread")
    2 => tab.click("Clear the reports")
    else => tab.click("Remove")
  }

  after = sheet_list(tab)
  tab.click("Undo")
  expect sheet_list(tab) == before and after != before
  tab.click("Redo")
  tab.reload()
  expect sheet_list(tab) == after
}

test "a new sheet is ready to paste into, and the last one can't be removed" {
  tab = open_tab("/")
  expect sheet_list(tab) == ["Sheet 1 Empty"] and tab.is_disabled("Remove")
  tab.click("Add a sheet")
  expect tab.is_focused("Reports") and tab.texts(css(".sheet h3")) == ["Sheet 2"]
}

test "a double click on Remove takes one sheet" {
  set_time_limit(120s)
  tab = open_with_sheets([("Clinic", clinic), ("Shelter", shelter), ("Food", food)])
  tab.resize(1200, 900)
  show_sheet(tab, "Clinic")
  tab.double_click("Remove")
  expect tab.texts(css(".sheet-name")) == ["Shelter", "Food"]
}

test "a blank name, or another sheet's, is refused" {
  set_time_limit(120s)
  tab = open_with_sheets([("Clinic", clinic), ("Food", food)])
  for (name, reason) in [
    ("clinic", "There’s already a sheet named Clinic."),
    (" ", "A sheet needs a name."),
  ] {
    rename_sheet(tab, name)
    expect tab.texts(css("dialog [role=alert]")) == [reason]
    tab.click("Cancel")
  }

  expect tab.texts(css(".sheet-name")) == ["Clinic", "Food"]
}

test "while a sheet is refused there are no figures, and it's named" {
  set_time_limit(120s)
  tab = open_with_sheets([("Clinic", clinic), ("Water", "District,Site,Caseload\nShorab,Kariz,6")])
  expect sheet_list(tab) == ["Clinic 3 reports of 35 households", "Water Refused"]
  expect grand_total(tab) == "No total, since Water is refused"
  show_sheet(tab, "Clinic")
  for screen in ["Tune", "Confirm", "Results"] {
    tab.click(screen)
    expect tab.is_visible("They would leave out some reports, since Water is refused.")
    expect not tab.screen().bytes.any(it => it.is_digit())
  }

  tab.click("See why")
  tab.type("Village column of the reports", "Site")
  tab.type("Households column of the reports", "Caseload")
  expect grand_total(tab) == "4 reports of 41 households"
}

test "a sum is judged within its sheet, and a fixed heading is marked as sent" {
  set_time_limit(120s)
  census = "District,Village,Households,In need,Row\nShorab,,900,35,A6\nShorab,Kariz,300,12,A7"
  tab = open_with_sheets([("Clinic", clinic), ("Census", census)])
  tab.type("Households column of the reports", "In need")
  expect grand_total(tab) == "5 reports of 82 households" and tab.count(css(".source .alert")) == 0
  lines = coded_lines(tab)
  expect lines[0].starts_with(
    "Sheet,Row,Team,Province,District,Village,Households,Need,Households (as sent),Row (as sent),Official province,"
  )
  expect lines.size == 6 and lines[5].starts_with("Census,3,,,Shorab,Kariz,12,,300,A7,Darwan,")
}

test "two tabs that work on different sheets keep both, and a removed sheet's dialog closes" {
  set_time_limit(120s)
  (first, second) = (open_with_sheets([("Clinic", clinic), ("Food", "")]), open_tab("/"))
  first.paste("Reports", food)
  rename_sheet(second, "Health")
  expect sheet_list(first)
    == ["Health 3 reports of 35 households", "Food 2 reports of 8 households"]

  first.click("Rename")
  expect first.is_visible("Save the name")
  show_sheet(second, "Food")
  second.click("Remove")
  expect not first.is_visible("Save the name") and first.value("Reports") == clinic
}
