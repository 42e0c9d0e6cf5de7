// The day's reports. Each sheet is read by itself, and only then are they put together.
//
// A `TeamSheet` (workbook.stet) is what's saved: a name, the pasted text and the column picks. Its
// text is split into a `Sheet` (sheet.stet) of headings and rows, just as the gazetteer's is. Those
// rows become reports, and a `ReadSheet` has them, or why they were refused, under the same id.
import ./columns { Column }
import ./headings
import ./reading { Pasted, Reading }
import ./report_ids { sheet_of }
import ./reports { Batch, Report }
import ./sheet { Sheet }
import ./workbook { SheetId, Workbook }

pub data ReadSheet { key id: SheetId, name: Text, reading: Reading<Batch> }

pub fn ReadSheet.is_refused(self) -> Bool { @reading.problem is not none }

pub fn ReadSheet.has_text(self) -> Bool { @is_refused() or @reading.content is not none }

pub fn ReadSheet.position(self, column: Column) -> Size? { (try @reading.layout).position(column) }

pub fn ReadSheet.reports(self) -> [Report] {
  if @reading.content is some(batch) { batch.reports } else { [] }
}

// `reports` is none while every sheet is empty, or any is refused.
pub type Day { pub readonly sheets: List<ReadSheet>, pub readonly reports: List<Report>? }
  claim every sheet in @sheets { is_sound(sheet.id, sheet.reading) }
  claim every at, sheet in @sheets {
    every earlier in 0..at { @sheets[earlier].id != sheet.id }
  }

pub fn read(book: Workbook) -> Day {
  // How a sheet is read depends on nothing but its own text and picks.
  claim result.sheets.size == book.sheets.size
  claim every at, sheet in book.sheets {
    result.sheets[at].id == sheet.id
      and result.sheets[at].name == sheet.name
      and result.sheets[at].reading == read_sheet(sheet.id, sheet.pasted)
  }

  // Either there's nothing to count, or it's every report of every sheet, in order.
  claim (result.reports is none)
    == (book.sheets.all(it => it.is_empty()) or result.sheets.any(it => it.is_refused()))
  claim if result.reports is some(all) { all == result.sheets.flat_map(it => it.reports()) }

  // No two have the same id, so none is there twice, and an answer for one can't reach another.
  claim if result.reports is some(all) { have_own_ids(all) }

  var sheets = List<ReadSheet>(), all = List<Report>()
  for done, sheet in book.sheets {
    invariant every report in all {
      any earlier in 0..done { book.sheets[earlier].id == sheet_of(report.id) }
    }

    next = ReadSheet { id: sheet.id, name: sheet.name, reading: read_sheet(sheet.id, sheet.pasted) }
    all.extend(next.reports())
    sheets.push(next)
  }

  is_whole = sheets.any(it => it.has_text()) and not sheets.any(it => it.is_refused())
  Day { sheets, reports: if is_whole { all } else { none } }
}

spec fn have_own_ids(all: [Report]) -> Bool {
  every at, report in all {
    every earlier in all[..at] { earlier.id != report.id }
  }
}

// Each report knows its sheet, and has a cell for each of its headings, of which no two are alike.
pub spec fn is_sound(id: SheetId, found: Reading<Batch>) -> Bool {
  batch = found.content else return true
  have_own_ids(batch.reports)
    and headings.are_told_apart(found.headings)
    and every report in batch.reports {
      report.sheet == id
        and sheet_of(report.id) == id
        and report.row.cells.size == found.headings.size
    }
}

fn read_sheet(id: SheetId, pasted: Pasted) -> Reading<Batch> {
  // A sheet with text is read or refused, and never passed over.
  claim pasted.text.is_blank() == (result.content is none and result.problem is none)
  claim is_sound(id, result)

  // Each of its rows is a report, or is listed among the totals that were left out.
  claim if result.content is some(batch) {
    Sheet.read(pasted.text) returns source
      and result.headings == source.headings
      and batch.reports.size + batch.total_rows.size == source.rows.size
  }

  reading.read(pasted, :reports, (source, layout) => reports.read(id, source, layout))
}

// Whether a row has to be named with its sheet.
pub fn Day.has_several(self) -> Bool { @sheets.count(it => it.has_text()) > 1 }

pub fn Day.get(self, id: SheetId) -> read ReadSheet? { @sheets.first_where(it => it.id == id) }
