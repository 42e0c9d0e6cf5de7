// What ties an answer to one report. An id is made from the row's sheet and cells, so it's the same
// after rows are added or sorted. Twins, which have the very same cells, are numbered in their
// order. So 3["Bagh","12"]2 is the second such row of the sheet whose id is 3.
import json
import ./sheet { Row, rows_in }
import ./workbook { SheetId, first_sheet }

// An id starts with its sheet's. The first sheet's have nothing there, like those that were saved
// before there were sheets.
fn prefix(sheet: SheetId) -> Text {
  if sheet == first_sheet { "" } else { "{sheet}" }
}

pub fn sheet_of(id: Str) -> SheetId {
  (before, some(_)) = id.cut('[') else return first_sheet
  number = before.to_int() else return first_sheet
  SheetId.of(number) else first_sheet
}

pub fn of(sheet: SheetId, rows: [Row]) -> List<Text> {
  claim result.size == rows.size
  claim every at, id in result { not result[..at].has(id) }
  claim every id in result { sheet_of(id) == sheet }

  within_sheet(rows).map(id => prefix(sheet) + id)
}

fn within_sheet(rows: [Row]) -> List<Text> {
  claim every id in result { id.starts_with("[") }
  claim result.size == rows.size
  claim every at, id in result { not result[..at].has(id) }

  var ids = List<Text>(), times_seen = Map<Text, Int>()
  for row in rows {
    invariant every at, id in ids { not ids[..at].has(id) }
    invariant every id in ids {
      any earlier, count in times_seen {
        any number in 1..=count { is_id(id, earlier, number) }
      }
    }

    invariant every _, count in times_seen { count > 0 }

    content = json.encode(row.cells)
    prove content.ends_with("]")
    edit times = times_seen.get_or_insert(content, 0)
    times += 1
    ids.push("{content}{times}")
  }

  ids
}

spec fn is_id(id: [u8], content: [u8], number: Int) -> Bool {
  content.ends_with("]") and id == content + signed_decimal(number)
}

// A number has no bracket, so there's just one way to take an id apart.
proof fn id_has_one_reading(id: [u8], content: [u8], number: Int, other: [u8], other_number: Int) {
  about is_id(id, content, number), is_id(id, other, other_number)
  claim if is_id(id, content, number) and is_id(id, other, other_number) {
    content == other and number == other_number
  }
}

pub fn in_text(sheet: SheetId, text: Str) -> List<Text> { of(sheet, rows_in(text)) }

// Returns the cells of the row that an id was made from, even if that row has gone.
pub fn cells_in(id: Str) -> List<Text> {
  inside = id.cut_last(']').0.cut('[').1 else return []
  json.try_decode<List<Text>>("[{inside}]") else []
}

// Returns an id that no row has, since none ends in a dash. It still gives the sheet and the cells.
pub fn of_no_row(id: Str, is_taken: fn(Str) -> Bool) -> Text {
  claim sheet_of(result) == sheet_of(id)

  var spare: Text = "{id}-"
  while is_taken(spare) { spare.add("-") }
  spare
}
