import test_tabs { BrowserTab, css, open_tab }
import ../example/teams { clinic, food, shelter }
import ../example/example
import ./visits {
  answer, coded_lines, grand_total, has_lapse_notice, ledger, open_names, open_with_sheets,
  rename_sheet, sheet_list, show_sheet, start_new_day,
}

with test_tabs

fn marked(tab: BrowserTab) -> List<Text> { tab.texts(css("[role=tab]:has(.warned) .sheet-name")) }

test "the sheets are listed with their figures, and those with warnings are marked" {
  set_time_limit(120s)
  tab = open_with_sheets([("Clinic", clinic), ("Shelter", shelter), ("Water", " "), ("Food", food)])
  expect sheet_list(tab) == [
    "Clinic 3 reports of 35 households",
    "Shelter 2 reports of 47 households",
    "Water Empty",
    "Food 2 reports of 8 households",
  ]
  expect marked(tab) == ["Shelter", "Food"] and grand_total(tab) == "7 reports of 90 households"
  show_sheet(tab, "Shelter")
  expect tab.value("Reports") == shelter and tab.value("Households column of the reports") == "HH"
  tab.click("Results")
  expect ledger(tab) == "90 58 32 0 0"
}

test "each change to the sheets is one step of Undo, and outlasts a reload" {
  set_time_limit(120s)
  tab = open_with_sheets([("Clinic", clinic), ("Food", food)])
  before = sheet_list(tab)
  match each(0..4) {
    0 => tab.click("Add a sheet")
    1 => rename_sheet(tab, "Bread")
    2 => tab.click("Clear the reports")
    else => tab.click("Remove")
  }

  after = sheet_list(tab)
  tab.click("Undo")
  expect sheet_list(tab) == before and after != before
  tab.click("Redo")
  tab.reload()
  expect sheet_list(tab) == after
}

test "a new sheet is ready to paste into, and the last one can't be removed" {
  tab = open_tab("/")
  expect sheet_list(tab) == ["Sheet 1 Empty"] and tab.is_disabled("Remove")
  tab.click("Add a sheet")
  expect tab.is_focused("Reports") and tab.texts(css(".sheet h3")) == ["Sheet 2"]
}

test "a double click on Remove takes one sheet" {
  set_time_limit(120s)
  tab = open_with_sheets([("Clinic", clinic), ("Shelter", shelter), ("Food", food)])
  tab.resize(1200, 900)
  show_sheet(tab, "Clinic")
  tab.double_click("Remove")
  expect tab.texts(css(".sheet-name")) == ["Shelter", "Food"]
}

test "a blank name, or another sheet's, is refused" {
  set_time_limit(120s)
  tab = open_with_sheets([("Clinic", clinic), ("Food", food)])
  for (name, reason) in [
    ("clinic", "There’s already a sheet named Clinic."),
    (" ", "A sheet needs a name."),
  ] {
    rename_sheet(tab, name)
    expect tab.texts(css("dialog [role=alert]")) == [reason]
    tab.click("Cancel")
  }

  expect tab.texts(css(".sheet-name")) == ["Clinic", "Food"]
}

test "while a sheet is refused there are no figures, and it's named" {
  set_time_limit(120s)
  tab = open_with_sheets([("Clinic", clinic), ("Water", "District,Site,Caseload\nShorab,Kariz,6")])
  expect sheet_list(tab) == ["Clinic 3 reports of 35 households", "Water Refused"]
  expect grand_total(tab) == "No total, since Water is refused"
  show_sheet(tab, "Clinic")
  for screen in ["Tune", "Confirm", "Results"] {
    tab.click(screen)
    expect tab.is_visible("They would leave out some reports, since Water is refused.")
    expect not tab.screen().bytes.any(it => it.is_digit())
  }

  tab.click("See why")
  tab.type("Village column of the reports", "Site")
  tab.type("Households column of the reports", "Caseload")
  expect grand_total(tab) == "4 reports of 41 households"
}

test "a sum is judged within its sheet, and a fixed heading is marked as sent" {
  set_time_limit(120s)
  census = "District,Village,Households,In need,Row\nShorab,,900,35,A6\nShorab,Kariz,300,12,A7"
  tab = open_with_sheets([("Clinic", clinic), ("Census", census)])
  tab.type("Households column of the reports", "In need")
  expect grand_total(tab) == "5 reports of 82 households" and tab.count(css(".source .alert")) == 0
  lines = coded_lines(tab)
  expect lines[0].starts_with(
    "Sheet,Row,Team,Province,District,Village,Households,Need,Households (as sent),Row (as sent),Official province,"
  )
  expect lines.size == 6 and lines[5].starts_with("Census,3,,,Shorab,Kariz,12,,300,A7,Darwan,")
}

test "two tabs that work on different sheets keep both, and a removed sheet's dialog closes" {
  set_time_limit(120s)
  (first, second) = (open_with_sheets([("Clinic", clinic), ("Food", "")]), open_tab("/"))
  first.paste("Reports", food)
  rename_sheet(second, "Health")
  expect sheet_list(first)
    == ["Health 3 reports of 35 households", "Food 2 reports of 8 households"]

  first.click("Rename")
  expect first.is_visible("Save the name")
  show_sheet(second, "Food")
  second.click("Remove")
  expect not first.is_visible("Save the name") and first.value("Reports") == clinic
}

fn drop_sheets(tab: BrowserTab, files: [(Str, Str)]) {
  for (name, text) in files { tab.add_file(name, "text/csv", text.bytes) }
  tab.drop_files("Reports", files.map(it => it.0))
}

fn with_three_files() -> BrowserTab {
  tab = open_tab("/")
  tab.paste("Gazetteer", example.gazetteer)
  drop_sheets(tab, [("Clinic.csv", clinic), ("Shelter.csv", shelter), ("Food.csv", food)])
  tab
}

fn with_three_files_answered() -> BrowserTab {
  tab = with_three_files()
  tab.click("Confirm")
  for option in ["Aliabad, XA0103002", "Deh Now, XA0102001"] { answer(tab, option) }
  tab.click("Paste")
  tab
}

fn alerts_of(tab: BrowserTab, sheet: Str) -> List<Text> {
  show_sheet(tab, sheet)
  tab.texts(css(".source .alert"))
}

test "three files make three sheets in place of Sheet 1, in one step" {
  set_time_limit(120s)
  tab = with_three_files()
  expect sheet_list(tab) == [
    "Clinic 3 reports of 35 households",
    "Shelter 2 reports of 47 households",
    "Food 2 reports of 8 households",
  ]
  expect grand_total(tab) == "7 reports of 90 households" and alerts_of(tab, "Clinic") == []
  expect alerts_of(tab, "Shelter") == ["Left out as the sheet’s own totals: row 4 of Shelter."]
  expect alerts_of(tab, "Food") == [
    "In row 2 of Food, the households aren’t a whole number, so they’re in no total until that’s corrected.",
  ]
  tab.click("Confirm")
  expect ledger(tab) == "90 58 32 0 0"
  expect open_names(tab) == ["Aliabad", "Deh Naw"]
  for target in ["Paste", "Undo"] { tab.click(target) }
  expect sheet_list(tab) == ["Sheet 1 Empty"] and tab.value("Gazetteer") == example.gazetteer
}

const all_coded = """
  Sheet,Row,Team,Province,District,Village,Households,Need,People,Official province,Official province code,Official district,Official district code,Official village,Official village code,Households counted,Placed at,Why no deeper
  Clinic,2,,Darwan,Shorab,Kariz,10,Health,,Darwan,XA01,Shorab,XA0102,Kariz,XA0102006,10,Village,
  Clinic,3,,Darwan,Khoshdara,Aliabad,20,Health,,Darwan,XA01,Khoshdara,XA0103,Aliabad,XA0103002,20,Village,
  Clinic,4,,Darwan,Shorab,Deh Naw,5,Water,,Darwan,XA01,Shorab,XA0102,Deh Now,XA0102001,5,Village,
  Shelter,2,,Darwan,Shorab,Kareez,40,Tents,280,Darwan,XA01,Shorab,XA0102,Kariz,XA0102006,40,Village,
  Shelter,3,,Darwan,Shorab,Deh Naw,7,Tents,49,Darwan,XA01,Shorab,XA0102,Deh Now,XA0102001,7,Village,
  Food,2,Convoy,,Yakhchal,Kotal,about 40,,,Qarasu,XA02,Yakhchal,XA0202,Kotal,XA0202004,,Village,
  Food,3,Convoy,,Yakhchal,Barfak,8,,,Qarasu,XA02,Yakhchal,XA0202,Barfak,XA0202001,8,Village,
  """

test "the totals and the coded reports cover all the sheets, after a reload" {
  set_time_limit(120s)
  tab = with_three_files_answered()
  tab.reload()
  expect coded_lines(tab).join("\n") == all_coded
  for target in ["Results", "Copy all"] { tab.click(target) }
  expect ledger(tab) == "90 90 0 0 0"
  expect (tab.copied() else "").replace("\t", ",").lines()[1..] == [
    "Darwan,XA01,Shorab,XA0102,62,62,0", "Darwan,XA01,Khoshdara,XA0103,20,20,0",
    "Qarasu,XA02,Yakhchal,XA0202,8,8,1",
  ]
  for target in ["Coded reports", "Copy all"] { tab.click(target) }
  expect (tab.copied() else "").lines().join("\n") == all_coded.replace(",", "\t")
}

test "a file that isn't text is named, and none is added" {
  set_time_limit(120s)
  tab = with_three_files()
  before = sheet_list(tab)
  tab.add_file("Map.png", "image/png", [0x89, 0x50, 0x4e, 0x47, 0xff])
  tab.drop_files(css(".source-reports h2"), ["Food.csv", "Map.png"])
  expect tab.has_text(css(".toast"), "Map.png can’t be read") and sheet_list(tab) == before
  expect not tab.has_text(css(".toast"), "Food.csv")
}

test "Add files adds a sheet, and a sheet's own Open replaces its text" {
  set_time_limit(120s)
  tab = open_with_sheets([("Clinic", clinic)])
  for (name, text) in [("Food.csv", food), ("Shelter.csv", shelter)] {
    tab.add_file(name, "text/csv", text.bytes)
  }

  tab.type(css(".source-reports input[type=file][multiple]"), "Food.csv")
  tab.type(css(".sheet input[type=file]"), "Shelter.csv")
  expect sheet_list(tab) == ["Clinic 3 reports of 35 households", "Food 2 reports of 47 households"]
}

test "after a new day, a team's file fills its sheet, under yesterday's picks and spellings" {
  set_time_limit(120s)
  tab = with_three_files_answered()
  tab.click("Add a sheet")
  rename_sheet(tab, "Water")
  tab.paste("Reports", "District,Site,Caseload\nShorab,Sar-e Pul,6")
  expect alerts_of(tab, "Water") == ["Water: Choose the column for: Village, Households."]
  tab.type("Village column of the reports", "Site")
  tab.type("Households column of the reports", "Caseload")
  tab.click("Results")
  expect ledger(tab) == "96 96 0 0 0"

  start_new_day(tab)
  expect sheet_list(tab) == ["Clinic Empty", "Shelter Empty", "Food Empty", "Water Empty"]
  drop_sheets(tab, [("Water.csv", "District,Site,Caseload\nShorab,Deh Naw,9")])
  expect sheet_list(tab)[2..] == ["Food Empty", "Water 1 report of 9 households"]
  lines = coded_lines(tab)
  expect lines[0].starts_with("District,Site,Caseload,Official province,")
  expect lines[1..] == ["Shorab,Deh Naw,9,Darwan,XA01,Shorab,XA0102,Deh Now,XA0102001,9,Village,"]
}

test "a file that's sent again is pointed out, counted, and has none of the first's answers" {
  set_time_limit(120s)
  tab = with_three_files_answered()
  drop_sheets(tab, [("Clinic.csv", clinic)])
  expect tab.texts(css(".source .alert"))
    == ["Repeated from an earlier sheet, and still counted: rows 2, 3, 4 of Clinic 2."]
  expect marked(tab) == ["Shelter", "Food", "Clinic 2"]
  expect grand_total(tab) == "10 reports of 125 households"
  expect coded_lines(tab)[..8].join("\n") == all_coded

  tab.click("Confirm")
  expect open_names(tab) == ["Aliabad"]
  expect tab.texts(css(".written-rows b")) == ["Row 3 of Clinic 2"]
  for target in ["Paste", "Remove"] { tab.click(target) }
  expect coded_lines(tab).join("\n") == all_coded and not has_lapse_notice(tab)
}

test "each sheet's first eight repeats are named, and the rest counted" {
  set_time_limit(120s)
  text = "District,Village,HH\n" + "Shorab,Kariz,1\n".repeat(11)
  tab = open_with_sheets([("A", text), ("B", text), ("C", text)])
  expect alerts_of(tab, "A") == []
  for name in ["B", "C"] {
    expect alerts_of(tab, name) == [
      "Repeated from an earlier sheet, and still counted: rows 2, 3, 4, 5, 6, 7, 8, 9 and 3 more of {name}.",
    ]
  }
}
