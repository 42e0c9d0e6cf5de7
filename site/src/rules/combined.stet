// The coded reports of all the sheets in one table, though each sheet has its own columns.
import ./columns { Column }
import ./day { Day, ReadSheet }
import ./gazetteer { Gazetteer }
import ./matcher { Placed }
import ./outputs { Grid }
import ./reports { Report }
import ./sheet { Row }

const chosen: List<Column> = [:team, :province, :district, :village, :households]

const first_headings: List<Text> = [
  "Sheet", "Row", "Team", "Province", "District", "Village", "Households",
]

// `all` has the day's reports, as they were placed.
pub fn coded_reports(list: Gazetteer, today: Day, all: [Placed]) -> Grid {
  claim result.size == all.size + 1

  sheets = today.sheets.filter(it => it.has_text())
  if sheets is [only] {
    return outputs.coded_reports(list, only.reading.headings, all)
  }

  others = other_headings(sheets)
  positions = sheets.map(sheet => find_columns(sheet, others))
  widened = all.map(placed => {
    report = placed.report
    at = sheets.find_where(it => it.id == report.sheet) else panic("it was read from a sheet")
    cells = widen(sheets[at].name, report.row, positions[at])
    Placed { ..placed, report: Report { ..report, row: Row { ..report.row, cells } } }
  })

  outputs.coded_reports(list, first_headings + others.map(it => as_sent(it, others)), widened)
}

fn is_chosen(sheet: ReadSheet, at: Size) -> Bool {
  chosen.any(column => sheet.position(column) == at)
}

// Returns the headings of the columns that weren't chosen, in order of first appearance.
fn other_headings(sheets: [ReadSheet]) -> List<Text> {
  var found = List<Text>()
  for sheet in sheets {
    for at, heading in sheet.reading.headings {
      if not is_chosen(sheet, at) and not found.has(heading) { found.push(heading) }
    }
  }

  found
}

// A sheet may have both "Row" and "Row (as sent)", and the two have to be told apart.
fn as_sent(heading: Text, others: [Text]) -> Text {
  if not first_headings.has(heading) and not outputs.added_headings.has(heading) { return heading }
  var marked: Text = "{heading} (as sent)"
  while others.has(marked) { marked.add(" (as sent)") }
  marked
}

// Returns where the sheet has each of the chosen columns, and then each of the others.
fn find_columns(sheet: ReadSheet, others: [Text]) -> List<Size?> {
  chosen.map(column => sheet.position(column)) + others.map(heading => find_other(sheet, heading))
}

fn find_other(sheet: ReadSheet, heading: Text) -> Size? {
  at = try sheet.reading.headings.find(heading)
  if is_chosen(sheet, at) { none } else { at }
}

fn widen(sheet_name: Text, row: Row, positions: [Size?]) -> List<Text> {
  var cells: List<Text> = [sheet_name, "{row.number}"]
  for position in positions {
    cells.push(if position is some(at) { row.cells[at] } else { "" })
  }

  cells
}
