// Ways to name a place, or a report's row.
import ../desk
import ../rules/gazetteer { Level, PlaceId }
import ../rules/likeness
import ../rules/reports { Report }
import ../rules/workbook { SheetId }

// Draws a name, with the letters marked that another spelling doesn't have.
pub view Compared(name: Str, other: Str) {
  <bdi>
    for at, piece in likeness.compare(name, other) key at {
      if piece.is_different { <mark>{piece.text}</mark> } else { {piece.text} }
    }
  </bdi>
}

// Returns the names from the province down to this place, as in "Darwan › Shorab".
pub fn path(place: PlaceId?) -> Text {
  Level.all.map(level => desk.list.name_at(place, level)).filter(name => name != "").join(" › ")
}

// Returns what follows a row's number, as in "row 3 of Clinic". With one sheet, that's nothing.
pub fn of_sheet(id: SheetId) -> Text {
  name = desk.sheet_names.get(id) else return ""
  " of {name}"
}

// Returns what follows the word "row", such as "3" or "3 of Clinic".
pub fn row_label(report: Report) -> Text { "{report.row.number}{of_sheet(report.sheet)}" }
