// The coded reports of all the sheets in one table, though each sheet has its own columns.
import ./columns { Column }
import ./day { Day, ReadSheet }
import ./gazetteer { Gazetteer }
import ./matcher { Placed }
import ./outputs { Grid }
import ./sheet { Row }
import ./totals { households }

// The reports' own columns, in the order that `Column` has them, which puts the team first.
const chosen: List<Column> = Column.all.filter(it => columns.wanted(:reports).has(it))

const first_headings: List<Text> = [Text("Sheet"), "Row"] + chosen.map(it => Text(it.title))

// `all` has the day's reports, as they were placed.
pub fn coded_reports(list: Gazetteer, today: Day, all: [Placed]) -> Grid {
  // Each report has one row, in its order, and the column of households adds up to their total.
  claim result.size == all.size + 1 and result[0].ends_with(outputs.added_headings)
  claim result[1..].sum(cells => outputs.number_in(cells, cells.size - 3) else 0)
    == all.sum(households)
  claim every at, placed in all { outputs.ends_coded(list, result[at + 1], placed) }

  // No cell of any report is lost, or put under another's heading.
  claim every at, placed in all {
    every sheet in today.sheets {
      if sheet.reports().has(placed.report) {
        keeps_cells(result[0], result[at + 1], sheet, placed.report.row)
      }
    }
  }

  sheets = today.sheets.filter(it => it.has_text())
  if sheets is [only] {
    return outputs.coded_sheet(list, only.reading.headings.map(it => it.shown), all)
  }

  (shared, lined_up) = line_up(sheets, all)
  spec sent = lined_up
  var grid: Grid = [shared + outputs.added_headings]
  for at, cells in take lined_up { grid.push(outputs.coded_row(list, cells, all[at])) }

  // The added columns come last, so they move no cell from under its heading.
  prove every at, cells in sent { cells.is_prefix_of(grid[at + 1]) }
  grid
}

// Whether each of the row's cells is under its own heading, or the one that it was chosen for.
spec fn keeps_cells(headings: [Text], cells: [Text], sheet: ReadSheet, row: Row) -> Bool {
  every at, cell in row.cells {
    any column, heading in headings {
      column < cells.size and cells[column] == cell and is_heading_for(heading, sheet, at)
    }
  }
}

spec fn is_heading_for(heading: Text, sheet: ReadSheet, at: Int) -> Bool {
  own = sheet.reading.headings[at].shown
  heading == own
    or heading.starts_with("{own} (as sent)")
    or any column in chosen { sheet.position(column) == at and heading == column.title }
}

// Returns the headings that the sheets share, and each report's cells under those.
fn line_up(sheets: [ReadSheet], all: [Placed]) -> (List<Text>, List<List<Text>>) {
  proved require every sheet in sheets { day.is_sound(sheet.id, sheet.reading) }
  proved require every sheet in sheets {
    every other in sheets { other.id != sheet.id or identical(other, sheet) }
  }

  claim result.1.size == all.size
  claim every at, placed in all {
    every sheet in sheets {
      if sheet.reports().has(placed.report) {
        keeps_cells(result.0, result.1[at], sheet, placed.report.row)
      }
    }
  }

  others = other_headings(sheets)
  positions = sheets.map(sheet => find_columns(sheet, others))
  widened = all.map(placed => {
    report = placed.report
    at = sheets.find_where(it => it.id == report.sheet) else panic("it was read from a sheet")
    widen(sheets[at].name, report.row, positions[at])
  })

  (first_headings + others.map(it => as_sent(it, others)), widened)
}

fn is_chosen(sheet: ReadSheet, at: Size) -> Bool {
  chosen.any(column => sheet.position(column) == at)
}

// Returns the headings of the columns that weren't chosen, in order of first appearance.
fn other_headings(sheets: [ReadSheet]) -> List<Text> {
  claim every sheet in sheets {
    every at, heading in sheet.reading.headings {
      is_chosen(sheet, at) or result.has(heading.shown)
    }
  }

  var found = List<Text>()
  for sheet in sheets {
    for at, heading in sheet.reading.headings {
      if not is_chosen(sheet, at) and not found.has(heading.shown) { found.push(heading.shown) }
    }
  }

  found
}

// A sheet may have both "Row" and "Row (as sent)", and the two have to be told apart.
fn as_sent(heading: Text, others: [Text]) -> Text {
  claim result == heading or result.starts_with("{heading} (as sent)")

  if not first_headings.has(heading) and not outputs.added_headings.has(heading) { return heading }
  var marked: Text = "{heading} (as sent)"
  while others.has(marked) { marked.add(" (as sent)") }
  marked
}

// Returns where the sheet has each of the chosen columns, and then each of the others.
fn find_columns(sheet: ReadSheet, others: [Text]) -> List<Size?> {
  chosen.map(column => sheet.position(column)) + others.map(heading => find_other(sheet, heading))
}

fn find_other(sheet: ReadSheet, heading: Text) -> Size? {
  at = try sheet.reading.headings.find_where(it => it.shown == heading)
  if is_chosen(sheet, at) { none } else { at }
}

fn widen(sheet_name: Text, row: Row, positions: [Size?]) -> List<Text> {
  claim result.size == positions.size + 2
  claim every column, position in positions {
    result[column + 2] == if position is some(at) { row.cells[at] } else { "" }
  }

  var cells: List<Text> = [sheet_name, "{row.number}"]
  for position in positions {
    cells.push(if position is some(at) { row.cells[at] } else { "" })
  }

  cells
}
