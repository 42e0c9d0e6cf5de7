// Steps that the screens' tests share.
import test_tabs { BrowserTab, css, open_tab }
import ../example/example
import ../rules/fixtures { place_rows, places_heading, reports_heading }

// Pastes these reports, with the small country unless another is given, and goes to a screen.
pub fn open_with(
  rows: Str,
  screen: Str,
  gazetteer: Str = places_heading + place_rows,
) -> BrowserTab {
  tab = open_tab("/")
  tab.paste("Gazetteer", gazetteer)
  tab.paste("Reports", reports_heading + rows)
  tab.click(screen)
  tab
}

// Pastes these reports, with the example's gazetteer, and goes to Confirm.
pub fn open_confirm(rows: Str) -> BrowserTab {
  open_with(rows, "Confirm", gazetteer: example.gazetteer)
}

pub fn replace_reports(tab: BrowserTab, text: Str) {
  tab.click("Clear the reports")
  tab.paste("Reports", text)
}

// Changes a box in one step, with no moment at which it's empty.
pub fn paste_over(tab: BrowserTab, box: Str, text: Str) {
  tab.press_in(box, "ctrl+a")
  tab.paste(box, text)
  expect tab.value(box) == text
}

pub fn start_new_day(tab: BrowserTab) {
  for target in ["Paste", "New day", "Start the new day"] { tab.click(target) }
}

// The answers that Paste lists as no longer applying.
pub fn lapsed(tab: BrowserTab) -> List<Text> { tab.texts(css(".lapses li")) }

pub fn has_lapse_notice(tab: BrowserTab) -> Bool { tab.count(css(".lapses")) > 0 }

// The households that were reported, and then those in a village, a district, a province and none.
pub fn ledger(tab: BrowserTab) -> Text { tab.texts(css(".ledger dd")).join(" ") }

pub fn asked(tab: BrowserTab) -> Text { tab.texts(css(".question h2")).join("") }

pub fn open_names(tab: BrowserTab) -> List<Text> { tab.texts(css(".name-row.is-open bdi")) }

// Shows the question about a name that's in Confirm's list.
pub fn review(tab: BrowserTab, name: Str) { tab.click(css(".name-row bdi", text: name)) }

pub fn answer(tab: BrowserTab, option: Str) {
  tab.click(option)
  tab.click("Confirm answer")
}

// `row` is as the page names it, such as "2" or "3 of Clinic".
pub fn limit_to_row(tab: BrowserTab, row: Str) {
  tab.type("Applies to", "Only for row {row}, without learning it")
}

pub fn answer_for_row(tab: BrowserTab, row: Str, option: Str) {
  limit_to_row(tab, row)
  answer(tab, option)
}

pub fn answer_by_search(tab: BrowserTab, code: Str) {
  tab.type("Search the choices", code)
  for _ in 0..2 { tab.press("enter") }
}

// Types in the cells under these headings, in a row that's on the screen.
pub fn correct(tab: BrowserTab, row: Str, cells: [(Str, Str)]) {
  tab.click("Correct row {row}")
  for (heading, cell) in cells { tab.type(heading, cell) }
  tab.click("Save the correction")
}

// If they're showing already they're left as they are, so a test sees whether they keep up.
pub fn show_coded_reports(tab: BrowserTab) {
  if tab.is_visible("Reports with their codes") { return }
  for target in ["Results", "Coded reports"] { tab.click(target) }
}

// Shows the coded reports, and returns the code of where each is placed.
pub fn codes(tab: BrowserTab) -> List<Text> {
  show_coded_reports(tab)
  tab.texts(css("td .code"))
}

pub fn show_learned_spellings(tab: BrowserTab) {
  for target in ["Results", "Learned spellings"] { tab.click(target) }
}

pub fn has_learned_nothing(tab: BrowserTab) -> Bool {
  show_learned_spellings(tab)
  tab.is_visible("Each spelling that you confirm will be listed here.")
}

pub fn table_rows(tab: BrowserTab, width: Size) -> List<Text> {
  cells = tab.texts(css("tbody td:not([colspan])"))
  cells.chunks(width).list().map(row => row.join("|"))
}

// Downloads the output that's showing.
pub fn download_lines(tab: BrowserTab) -> List<Text> {
  tab.click("Download CSV")
  file = tab.downloads().last() else panic("one was asked for")
  file.text().replace("\u{feff}", "").lines().map(line => Text(line))
}

// Downloads the coded reports, and goes back to Paste.
pub fn coded_lines(tab: BrowserTab) -> List<Text> {
  show_coded_reports(tab)
  lines = download_lines(tab)
  tab.click("Paste")
  lines
}

pub fn show_sheet(tab: BrowserTab, name: Str) { tab.click(css(".sheet-name", text: name)) }

pub fn rename_sheet(tab: BrowserTab, name: Str) {
  tab.click("Rename")
  tab.type("Name", name)
  tab.click("Save the name")
}

// Returns a tab on Paste, with the example's gazetteer, and sheets of these names and texts.
pub fn open_with_sheets(sheets: [(Str, Str)]) -> BrowserTab {
  tab = open_tab("/")
  tab.paste("Gazetteer", example.gazetteer)
  for at, (name, text) in sheets {
    if at > 0 { tab.click("Add a sheet") }
    rename_sheet(tab, name)
    tab.paste("Reports", text)
  }

  tab
}

pub const twin_sheet = "{reports_heading}Darwan,Khoshdara,Aliabad,20"

// Returns a tab on Paste, with sheets A and B of the same row, and a different pick for each.
pub fn with_twin_sheets() -> BrowserTab {
  tab = open_with_sheets([("A", twin_sheet), ("B", twin_sheet)])
  tab.click("Confirm")
  for option in ["Aliabad, XA0103001", "Aliabad, XA0103002"] { answer(tab, option) }
  tab.click("Paste")
  tab
}

// Each sheet's name and figures, as Paste lists them.
pub fn sheet_list(tab: BrowserTab) -> List<Text> { tab.texts(css(".sheets [role=tab]")) }

pub fn grand_total(tab: BrowserTab) -> Text { tab.texts(css(".source-reports .status")).join("") }

// Why Paste refuses the gazetteer, or the sheet that's showing.
pub fn refusal(tab: BrowserTab) -> Text { tab.texts(css(".source .alert.danger")).join(" ") }
