// Steps that the screens' tests share.
import test_tabs { BrowserTab, css, open_tab }
import ../example/example
import ../rules/fixtures { place_rows, places_heading, reports_heading }

// Pastes these reports, with the small country unless another is given, and goes to a screen.
pub fn open_with(
  rows: Str,
  screen: Str,
  gazetteer: Str = places_heading + place_rows,
) -> BrowserTab {
  tab = open_tab("/")
  tab.paste("Gazetteer", gazetteer)
  tab.paste("Reports", reports_heading + rows)
  tab.click(screen)
  tab
}

// The households that were reported, and then those in a village, a district, a province and none.
pub fn ledger(tab: BrowserTab) -> Text { tab.texts(css(".ledger dd")).join(" ") }

pub fn asked(tab: BrowserTab) -> Text { tab.texts(css(".question h2")).join("") }

pub fn answer(tab: BrowserTab, option: Str) {
  tab.click(option)
  tab.click("Confirm answer")
}

pub fn table_rows(tab: BrowserTab, width: Size) -> List<Text> {
  cells = tab.texts(css("tbody td:not([colspan])"))
  cells.chunks(width).list().map(row => row.join("|"))
}

// Downloads the coded reports, and goes back to Paste.
pub fn coded_lines(tab: BrowserTab) -> List<Text> {
  for target in ["Results", "Coded reports", "Download CSV", "Paste"] { tab.click(target) }
  file = tab.downloads().last() else panic("one was asked for")
  file.text().replace("\u{feff}", "").lines().map(line => Text(line))
}

pub fn show_sheet(tab: BrowserTab, name: Str) { tab.click(css(".sheet-name", text: name)) }

pub fn rename_sheet(tab: BrowserTab, name: Str) {
  tab.click("Rename")
  tab.type("Name", name)
  tab.click("Save the name")
}

// Returns a tab on Paste, with the example's gazetteer, and sheets of these names and texts.
pub fn open_with_sheets(sheets: [(Str, Str)]) -> BrowserTab {
  tab = open_tab("/")
  tab.paste("Gazetteer", example.gazetteer)
  for at, (name, text) in sheets {
    if at > 0 { tab.click("Add a sheet") }
    rename_sheet(tab, name)
    tab.paste("Reports", text)
  }

  tab
}

// Each sheet's name and figures, as Paste lists them.
pub fn sheet_list(tab: BrowserTab) -> List<Text> { tab.texts(css(".sheets [role=tab]")) }

pub fn grand_total(tab: BrowserTab) -> Text { tab.texts(css(".source-reports .status")).join("") }
