// What Paste points out about a list.
import ../desk
import ../rules/day { ReadSheet }
import ../rules/totals_and_sums
import ../rules/workbook { SheetId }
import ./names { of_sheet }

// This is worked out once for both the list of sheets and the one that's shown.
live by_sheet = Map.of(
  List.filled_by(desk.today.sheets.size, at => at),
  at => (desk.today.sheets[at].id, find(desk.today.sheets[at], desk.repeated[at])),
)

pub fn about(id: SheetId) -> List<Text> { @by_sheet.get(id) else [] }

fn find(sheet: ReadSheet, repeated: [Size]) -> List<Text> {
  var found = List<Text>()
  if name_any(sheet, sheet.reading.may_hide_rows) is some(rows) { found.push(hidden_in(rows)) }
  if sheet.reading.layout is some(layout) and layout.position(:district) is none {
    found.push("Without a district column, namesakes are harder to tell apart.")
  }

  batch = sheet.reading.content else return found
  uncounted = batch.reports.filter(it => it.count is none).map(it => it.row.number)
  if name_any(sheet, uncounted) is some(rows) {
    found.push(
      "In {rows}, the households aren’t a whole number, so they’re in no total until that’s corrected."
    )
  }

  if name_any(sheet, batch.total_rows) is some(rows) {
    found.push("Left out as the sheet’s own totals: {rows}.")
  }

  if name_any(sheet, totals_and_sums.likely_sums(batch)) is some(rows) {
    found.push(
      "In {rows}, the households equal the sum of the rows above. "
        + "Remove any total that the sheet added up, or they’re counted twice."
    )
  }

  if name_any(sheet, repeated) is some(rows) {
    found.push("Repeated from an earlier sheet, and still counted: {rows}.")
  }

  found
}

pub fn refusal(refused: [ReadSheet]) -> Text {
  names = refused.map(it => it.name).join(", ")
  if refused.size == 1 { "{names} is refused" } else { "these sheets are refused: {names}" }
}

pub fn hidden_in(rows: Str) -> Text {
  "Other rows may be hidden in {rows}, where a quoted cell has a line break and "
    + "enough separators for a whole row. Check the quotes (\") there."
}

fn name_any(sheet: ReadSheet, numbers: [Size]) -> Text? {
  if numbers.is_empty() { none } else { name_rows(numbers) + of_sheet(sheet.id) }
}

pub fn name_rows(numbers: [Size]) -> Text {
  named = numbers[..min(numbers.size, 8)].map(number => "{number}")
  more = if named.size < numbers.size { " and {numbers.size - named.size} more" } else { "" }
  "{if numbers.size == 1 { "row" } else { "rows" }} {named.join(", ")}{more}"
}
