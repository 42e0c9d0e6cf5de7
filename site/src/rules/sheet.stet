// Rows that were pasted from a spreadsheet, or read from a CSV file. A `Sheet` is either
// list once it's split into cells, and is never saved. day.stet has the steps before and after.
import csv
import unicode
import ./headings { Heading }

// Why some pasted text can't be used, in words for the person who pasted it.
pub data Unreadable { message: Text }

// `number` is the one that a spreadsheet shows beside the row.
pub data Row { number: Size, cells: List<Text> }

// Every row has a cell for each heading. `may_hide_rows` has the numbers of the rows with a quoted
// cell that could be several rows, between two stray quotes.
pub type Sheet {
  pub readonly headings: List<Heading>,
  pub readonly rows: List<Row>,
  pub readonly may_hide_rows: List<Size>,
}
  claim every row in @rows { row.cells.size == @headings.size }
  claim headings.are_told_apart(@headings)

const leniency = csv.Leniency { quotes: :allow_stray, trim_around_quotes: true }

pub fn Sheet.read(text: Str) -> Sheet fails Unreadable {
  // Only the headings and a row of tags are skipped. The rest keep their order, numbers and cells.
  claim if succeeds and filled_rows(text) returns (filled, _) {
    kept = filled[if is_hashtags(filled[1]) { 2 } else { 1 }..]
    result.rows.size == kept.size and every at, row in kept { result.rows[at].extends(row) }
  }

  var (rows, may_hide_rows) = filled_rows(text) catch csv.ParseError(error) {
    fail Unreadable { message: "Line {error.line} can't be read: {error.kind.message()}." }
  }

  if rows.size < 2 {
    fail Unreadable { message: "Paste a row of headings, and at least one row under it." }
  }

  top = headings.of(rows.remove(0).cells)
  if is_hashtags(rows[0]) { _ = rows.remove(0) }
  for edit row in rows { row.fit(top.size) }
  Sheet { headings: top, rows, may_hide_rows }
}

// Text that can't be read has no rows.
pub fn rows_in(text: Str) -> List<Row> {
  source = Sheet.read(text) catch _ { return [] }
  source.rows
}

// Returns the rows that aren't blank, and the numbers of those that may hide others.
fn filled_rows(text: Str) -> (List<Row>, List<Size>) {
  separator = find_separator(text)
  repaired = csv.repair(text, separator, leniency)
  var reader = csv.reader(repaired, separator), rows = List<Row>(), may_hide_rows = List<Size>()
  while reader.next() {
    if reader.row.any(cell => is_run_together(cell, separator)) {
      fail Unreadable {
        message: "Row {reader.row_number} has a quote (\") that runs its cells together. "
          + "Remove it, or if it’s a ditto mark, write the cell out.",
      }
    }

    cells = reader.row.map(cell => Text(unicode.trim(cell)))
    if cells.any(cell => not cell.is_empty()) {
      rows.push(Row { number: reader.row_number, cells })
      if reader.row.any(cell => could_hold_a_row(cell, separator, rows[0].cells.size)) {
        may_hide_rows.push(reader.row_number)
      }
    }
  }

  (rows, may_hide_rows)
}

// Notes can mislead the usual guess into a separator that doesn't even split the headings.
fn find_separator(text: Str) -> csv.Separator {
  guess = csv.guess_separator(text)
  var reader = csv.reader(text, guess)
  _ = reader.next() catch _ { return guess }
  [unsplit] = reader.row else return guess
  in_headings = csv.guess_separator(unsplit)
  if unsplit.has(in_headings) { in_headings } else { guess }
}

// All that's between two stray quotes reads as one cell, and its households would be lost. Ditto
// marks leave a cell's boundary at each end of it. A real note may have commas and line breaks, but
// seldom tabs and line breaks.
fn is_run_together(cell: Str, separator: csv.Separator) -> Bool {
  if not cell.has(separator) { return false }
  if separator == '\t' and cell.has('\n') { return true }
  ends = [cell.bytes.first_where(it => it != ' '), cell.bytes.last_where(it => it != ' ')]
  ends.all(end => end == separator or end is some('\r' | '\n'))
}

// A real note can look like this too, so it's only pointed out. The cell mustn't have been trimmed,
// since its only line break may be at an end.
fn could_hold_a_row(cell: Str, separator: csv.Separator, width: Size) -> Bool {
  (cell.has('\n') or cell.has('\r')) and cell.bytes.count(it => it == separator) >= width - 1
}

// Humanitarian data often has a row of HXL tags, such as #adm1+name, under its headings.
fn is_hashtags(row: Row) -> Bool { row.cells.all(cell => cell.is_empty() or is_hashtag(cell)) }

// A spreadsheet's #N/A isn't one, and nor is a camp that's called #5.
fn is_hashtag(cell: Str) -> Bool {
  tag = cell.strip_prefix("#") else return false
  tag.bytes.first() is some('a'..='z' | 'A'..='Z')
    and tag.bytes.all(it => it is 'a'..='z' | 'A'..='Z' | '0'..='9' | '_' | '+' | ' ')
}

spec fn Row.extends(self, shorter: Row) -> Bool {
  @number == shorter.number and shorter.cells.is_prefix_of(@cells)
}

// A row that's too long is refused. If it were cut short, 1,200 households could be read as 1.
fn Row.fit(edit self, width: Size) {
  if @cells.size > width {
    fail Unreadable {
      message: "Row {@number} has {@cells.size} cells, but the headings have {width}. "
        + "Check that the headings come first, and that any cell with a comma is in quotes.",
    }
  }

  @cells.grow_by(width - @cells.size, "")
}

// Returns the text with one of its rows replaced. It has to be text that the row was read from.
pub fn with_row(text: Str, row: Row) -> Text {
  separator = find_separator(text)
  changes: List<csv.Change> = [:insert(row.number, row.cells), :remove(row.number)]
  repaired = csv.repair(text, separator, leniency)
  csv.with_changes(repaired, csv.Writer.for_programs(separator), changes) catch _ {
    panic("the row was read from this text")
  }
}
