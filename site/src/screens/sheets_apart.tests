// What's done to one sheet leaves the others alone, even if they have the very same rows.
import csv
import test_tabs { BrowserTab, css }
import ./visits {
  coded_lines, codes, correct, grand_total, has_lapse_notice, lapsed, paste_over, rename_sheet,
  show_sheet, twin_sheet, with_twin_sheets,
}

with test_tabs

test "identical rows of two sheets keep their own answers through renaming, removal and Correct" {
  set_time_limit(120s)
  tab = with_twin_sheets()
  expect grand_total(tab) == "2 reports of 40 households"
  expect tab.is_visible("Repeated from an earlier sheet, and still counted: row 2 of B.")
  show_sheet(tab, "A")
  rename_sheet(tab, "North")
  expect codes(tab) == ["XA0103001", "XA0103002"]

  for target in ["Paste", "Remove"] { tab.click(target) }
  expect codes(tab) == ["XA0103002"]
  tab.click("Paste")
  expect lapsed(tab) == ["Aliabad, XA0103001"]
  expect tab.is_visible("1 answer no longer applies, because its row was changed or removed.")
  tab.click("Undo")
  expect not has_lapse_notice(tab) and codes(tab) == ["XA0103001", "XA0103002"]

  correct(tab, "2 of B", [("Households", "25")])
  expect codes(tab) == ["XA0103001", "XA0103002"]
  tab.click("Paste")
  show_sheet(tab, "North")
  expect tab.value("Reports") == twin_sheet and grand_total(tab) == "2 reports of 45 households"
  expect not has_lapse_notice(tab) and tab.count(css(".warned")) == 0
}

// The columns between these come and go with the other sheet's headings.
fn fixed_columns(tab: BrowserTab, sheet: Str) -> List<List<Text>> {
  grid = csv.rows(coded_lines(tab).join("\n"), ',').filter(cells => cells[0] == sheet)
  grid.map(cells => cells[..7] + cells[cells.size - 9..])
}

test "whatever is done to one sheet, the other's report is read and placed as it was" {
  set_time_limit(300s)
  (changed, kept) = each(("A", "B"), ("B", "A"))
  tab = with_twin_sheets()
  before = fixed_columns(tab, kept)
  expect before.size == 1
  show_sheet(tab, changed)
  twins = "{twin_sheet}\n{twin_sheet.lines()[1]}"
  for text in [twins, twin_sheet, twins.replace(",", ";"), twins.replace("District", "Team")] {
    paste_over(tab, "Reports", text)
    expect fixed_columns(tab, kept) == before
  }

  tab.type("Village column of the reports", "Province")
  expect fixed_columns(tab, kept) == before
}
