// The teams' reports, as they wrote them.
import ./columns { Layout }
import ./counts
import ./gazetteer { Level }
import ./report_ids
import ./sheet { Row, Sheet, Unreadable }
import ./totals_and_sums { is_total }
import ./workbook { SheetId }

// `count` is none if the households weren't written as a whole number.
pub data Report {
  id: Text,
  sheet: SheetId,
  row: Row,
  team: Text,
  province: Text,
  district: Text,
  village: Text,
  written_count: Text,
  count: u32?,
}

pub fn Report.name(self, level: Level) -> Str {
  claim result == [@province, @district, @village][level.depth - 1]

  match level {
    :province => @province
    :district => @district
    :village => @village
  }
}

// A report with no count adds nothing to any total, and the page points it out.
pub fn Report.households(self) -> Int { @count else 0 }

// `total_rows` has the numbers of the rows that were left out for being the sheet's own totals.
pub data Batch { reports: List<Report> = [], total_rows: List<Size> = [] }

pub fn read(sheet_id: SheetId, source: Sheet, layout: Layout) -> Batch fails Unreadable {
  claim fails == (layout.position(:village) is none or layout.position(:households) is none)

  // Each row becomes one report, or else is listed among the totals that were left out.
  claim if succeeds {
    result.reports.size + result.total_rows.size == source.rows.size
  }

  claim if succeeds {
    result.reports.map(it => it.row) == source.rows.filter(row => not is_total(row, layout))
      and result.total_rows
        == source.rows.filter(row => is_total(row, layout)).map(row => row.number)
  }

  // A report's names and count are those of its own row.
  claim if succeeds {
    every report in result.reports { report.is_as_written(layout) }
  }

  // No two have the same id, so an answer for one can't reach another.
  claim if succeeds {
    every at, report in result.reports {
      every earlier in result.reports[..at] { earlier.id != report.id }
    }
  }

  claim if succeeds {
    every report in result.reports {
      report.sheet == sheet_id and report_ids.sheet_of(report.id) == sheet_id
    }
  }

  layout.insist_on([:village, :households])

  ids = report_ids.of(sheet_id, source.rows)
  var batch = Batch {}
  for at, row in source.rows {
    invariant every report in batch.reports { ids[..at].has(report.id) }

    if is_total(row, layout) {
      batch.total_rows.push(row.number)
    } else {
      batch.reports.push(read_report(sheet_id, ids[at], row, layout))
    }
  }

  batch
}

spec fn Report.is_as_written(self, layout: Layout) -> Bool {
  @province == layout.cell(@row, :province)
    and @district == layout.cell(@row, :district)
    and @village == layout.cell(@row, :village)
    and @count == counts.read(layout.cell(@row, :households))
}

pub fn read_report(sheet_id: SheetId, id: Str, row: Row, layout: Layout) -> Report {
  Report {
    id,
    sheet: sheet_id,
    row,
    team: layout.cell(row, :team),
    province: layout.cell(row, :province),
    district: layout.cell(row, :district),
    village: layout.cell(row, :village),
    written_count: layout.cell(row, :households),
    count: counts.read(layout.cell(row, :households)),
  }
}
