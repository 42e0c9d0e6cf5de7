// The teams' reports, as they wrote them.
import unicode
import ./columns { Column, Layout }
import ./gazetteer { Level }
import ./report_ids
import ./sheet { Row, Sheet, Unreadable }
import ./spelling
import ./workbook { SheetId }

// `count` is none if the households weren't written as a whole number.
pub data Report {
  id: Text,
  sheet: SheetId,
  row: Row,
  team: Text,
  province: Text,
  district: Text,
  village: Text,
  written_count: Text,
  count: u32?,
}

pub fn Report.name(self, level: Level) -> Str {
  claim result == [@province, @district, @village][level.depth - 1]

  match level {
    :province => @province
    :district => @district
    :village => @village
  }
}

// A report with no count adds nothing to any total, and the page points it out.
pub fn Report.households(self) -> Int { @count else 0 }

// `total_rows` has the numbers of the rows that were left out for being a spreadsheet's own sums.
pub data Batch { reports: List<Report> = [], total_rows: List<Size> = [] }

pub fn read(sheet_id: SheetId, source: Sheet, layout: Layout) -> Batch fails Unreadable {
  claim fails == (layout.position(:village) is none or layout.position(:households) is none)

  // Each row becomes one report, or else is listed among the totals that were left out.
  claim if succeeds {
    result.reports.size + result.total_rows.size == source.rows.size
  }

  claim if succeeds {
    result.reports.map(it => it.row) == source.rows.filter(row => not is_total(row, layout))
      and result.total_rows
        == source.rows.filter(row => is_total(row, layout)).map(row => row.number)
  }

  // A report's names and count are those of its own row.
  claim if succeeds {
    every report in result.reports { report.is_as_written(layout) }
  }

  // No two have the same id, so an answer for one can't reach another.
  claim if succeeds {
    every at, report in result.reports {
      every earlier in result.reports[..at] { earlier.id != report.id }
    }
  }

  claim if succeeds {
    every report in result.reports {
      report.sheet == sheet_id and report_ids.sheet_of(report.id) == sheet_id
    }
  }

  layout.insist_on([:village, :households])

  ids = report_ids.of(sheet_id, source.rows)
  var batch = Batch {}
  for at, row in source.rows {
    invariant every report in batch.reports { ids[..at].has(report.id) }

    if is_total(row, layout) {
      batch.total_rows.push(row.number)
    } else {
      batch.reports.push(read_report(sheet_id, ids[at], row, layout))
    }
  }

  batch
}

spec fn Report.is_as_written(self, layout: Layout) -> Bool {
  @province == layout.cell(@row, :province)
    and @district == layout.cell(@row, :district)
    and @village == layout.cell(@row, :village)
    and @count == read_count(layout.cell(@row, :households))
}

pub fn read_report(sheet_id: SheetId, id: Str, row: Row, layout: Layout) -> Report {
  Report {
    id,
    sheet: sheet_id,
    row,
    team: layout.cell(row, :team),
    province: layout.cell(row, :province),
    district: layout.cell(row, :district),
    village: layout.cell(row, :village),
    written_count: layout.cell(row, :households),
    count: read_count(layout.cell(row, :households)),
  }
}

const words_for_a_sum: List<Text> = [
  "total", "totals", "subtotal", "subtotals", "sub total", "sub totals", "grand total",
  "grand totals",
]

fn begins_like_a_sum(words: Str) -> Bool { words_for_a_sum.any(sum => words.starts_with("{sum} ")) }

// A sum's label stands in place of the deepest name. A row that goes on to name a place is a
// report, even if it's from a team called Total.
fn is_total(row: Row, layout: Layout) -> Bool {
  // A row that names a village is never left out, unless that name ends in "total" or "totals".
  spec village = spelling.plain(layout.cell(row, :village))
  claim if result and not spelling.is_blank(village) {
    village.ends_with("total") or village.ends_with("totals")
  }

  top_down: List<Column> = [:team, :province, :district, :village]
  cells = row.cells[..1] + top_down.map(column => layout.cell(row, column))
  labels = cells.map(cell => spelling.plain(cell))
  words = labels.last_where(label => not spelling.is_blank(label)) else return false
  if words_for_a_sum.any(sum => words == sum or words.ends_with(" {sum}")) { return true }

  // A village may really be called "Total Camp".
  begins_like_a_sum(words) and spelling.is_blank(spelling.plain(layout.cell(row, :village)))
}

// Returns the numbers of the rows that look like sums, whatever their labels: they name no village,
// and add up the reports above. That may be chance, so they're only pointed out.
pub fn likely_sums(batch: Batch) -> List<Size> {
  var numbers = List<Size>(), so_far = 0, since_sum = 0, since_sum_or_total = 0, totals_passed = 0
  for report in batch.reports {
    totals_above = batch.total_rows.partition_point(number => number < report.row.number)
    if totals_above > totals_passed { since_sum_or_total = 0 }
    totals_passed = totals_above

    count = report.households()
    is_a_sum = count > 0 and [so_far, since_sum, since_sum_or_total].has(count)
    if is_a_sum and could_label_a_sum(spelling.plain(report.village)) {
      numbers.push(report.row.number)
      since_sum = 0
      since_sum_or_total = 0
    } else {
      so_far += count
      since_sum += count
      since_sum_or_total += count
    }
  }

  numbers
}

fn could_label_a_sum(village: Str) -> Bool {
  spelling.is_blank(village) or village == "sum" or begins_like_a_sum(village)
}

// Reads 1200, 1,200, 1 200 or 1200.0, in the digits of any script. It refuses 1.200, 12,5,
// 0,500 and 1 200,500, which mean different things in different countries.
pub fn read_count(written: Str) -> u32? {
  var ascii = ""
  for letter in written.chars {
    if unicode.digit_value(letter) is some(digit) {
      ascii.add("{digit}")
    } else {
      ascii.push_char(if is_space_in_line(letter) { ' ' } else { letter })
    }
  }

  mark: u8 = if ascii.has(' ') { ' ' } else { ',' }
  groups = (ascii.strip_suffix(".0") else ascii).split(mark).list()
  if groups.size > 1 and not are_thousands(groups) { return none }
  u32.of(try groups.join("").parse_digits(10))
}

// A tab or a line break parts two numbers, and not the thousands of one.
fn is_space_in_line(letter: Char) -> Bool { unicode.category(letter) == :space_separator }

fn are_thousands(groups: [Str]) -> Bool {
  1 <= groups[0].size <= 3
    and not groups[0].starts_with("0")
    and groups[1..].all(group => group.size == 3)
}
