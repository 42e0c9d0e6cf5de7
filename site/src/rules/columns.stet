// Finds which of a sheet's columns holds what.
import json { Json }
import ./gazetteer { Level }
import ./sheet { Row, Unreadable }
import ./spelling

pub table Column | label: Str {
  team           | "Team"
  province       | "Province"
  province_code  | "Province code"
  district       | "District"
  district_code  | "District code"
  village        | "Village"
  village_code   | "Village code"
  other_names    | "Other names"
  households     | "Households"
}

pub Column is Json

// How a column's heading usually begins, best first and without its spaces.
table usual_headings(column: Column) -> Str {
  :team                       => "team agency organisation organization partner reportedby"
  :province or :province_code => "province adm1 admin1 governorate state region"
  :district or :district_code => "district adm2 admin2 county"
  :village or :village_code   => "village settlement community place location adm3 admin3"
  :other_names                => "othernames alternatenames alternativenames altname aliases"
  :households                 => "households hh hhs families"
}

pub table name_column(level: Level) -> Column {
  :province => :province
  :district => :district
  :village  => :village
}

pub table code_column(level: Level) -> Column {
  :province => :province_code
  :district => :district_code
  :village  => :village_code
}

// The headings that the person has picked in place of the guesses. "" says that there's no such
// column.
pub type Picked = Map<Column, Text>

pub type Layout { positions: Map<Column, Size> }

pub fn Layout.new(headings: [Text], wanted: [Column], picked: Picked) -> Layout {
  var positions = Map<Column, Size>()
  for column in wanted {
    heading = picked.get(column)
    if heading == "" { continue }
    found = headings.find_where(it => heading == it) else guess(headings, column) else continue
    positions[column] = found
  }

  Layout { positions }
}

fn guess(headings: [Text], column: Column) -> Size? {
  squeezed = headings.map(heading => spelling.plain(heading).replace(" ", ""))
  is_code = column is :province_code | :district_code | :village_code
  endings: List<Text> = if is_code { ["pcode", "code", "id"] } else { ["", "name", "en", "nameen"] }
  for start in usual_headings(column).words() {
    if squeezed.find_where(it => endings.any(ending => it == start + ending)) is some(at) {
      return at
    }
  }

  match column {
    :village => squeezed.find("name")
    :village_code => squeezed.find_where(it => it is "pcode" | "code")
    :households => squeezed.find_where(it => it.contains("households") or it.contains("families"))
    else => none
  }
}

pub fn Layout.position(self, column: Column) -> Size? { @positions.get(column) }

// A column that the sheet doesn't have reads as blank.
pub fn Layout.cell(self, row: Row, column: Column) -> Text {
  claim result == if @position(column) is some(found) { row.cells[found] } else { "" }

  at = @positions.get(column) else return ""
  row.cells[at]
}

pub fn Layout.insist_on(self, needed: [Column]) fails Unreadable {
  missing = needed.filter(column => not @positions.has(column)).map(column => column.label)
  if not missing.is_empty() {
    fail Unreadable { message: "Choose the column for: {missing.join(", ")}." }
  }
}
