// Finds which of a sheet's columns holds what.
import json { Json }
import ./column_guesses
import ./gazetteer { Level }
import ./sheet { Row, Sheet, Unreadable }

pub table Column | title: Str {
  team           | "Team"
  province       | "Province"
  province_code  | "Province code"
  district       | "District"
  district_code  | "District code"
  village        | "Village"
  village_code   | "Village code"
  other_names    | "Other names"
  households     | "Households"
}

pub Column is Json

// The two kinds of list that are pasted.
pub type Listing = gazetteer | reports

pub fn wanted(listing: Listing) -> List<Column> {
  match listing {
    :gazetteer => [
      :province, :province_code, :district, :district_code, :village, :village_code, :other_names,
    ]
    :reports => [:province, :district, :village, :households, :team]
  }
}

pub table name_column(level: Level) -> Column {
  :province => :province
  :district => :district
  :village  => :village
}

pub table code_column(level: Level) -> Column {
  :province => :province_code
  :district => :district_code
  :village  => :village_code
}

// The columns that the person has picked in place of the guesses. Each pick is a heading's `saved`
// form, or else `no_column`.
pub type ColumnPicks = Map<Column, Text>

// The pick of "(none)", which no heading is saved as.
pub const no_column = ""

// `rivals` has the headings that could each be a column, as they're shown, of which none was taken.
// `gone` has the picks that the sheet has no heading for.
pub type Layout {
  positions: Map<Column, Size> = Map(),
  rivals: Map<Column, List<Text>> = Map(),
  pub readonly gone: ColumnPicks = Map(),
}

pub fn Layout.new(source: Sheet, listing: Listing, picked: ColumnPicks) -> Layout {
  claim every column, pick in result.gone {
    picked.get(column) == pick and every heading in source.headings { heading.saved != pick }
  }

  // A pick is never replaced by a guess.
  claim every column, at in result.positions {
    if picked.get(column) is some(pick) {
      at < source.headings.size and source.headings[at].saved == pick
    }
  }

  claim every column in wanted(listing) {
    if picked.get(column) is some(pick) {
      pick == no_column or result.positions.has(column) or result.gone.has(column)
    }
  }

  var layout = Layout {}
  for column in wanted(listing) {
    if picked.get(column) is some(pick) {
      if pick == no_column { continue }
      if source.headings.find_where(it => it.saved == pick) is some(at) {
        layout.positions[column] = at
      } else {
        layout.gone[column] = pick
      }

      continue
    }

    found = column_guesses.fitting(source.headings, listing, column)
    if found.size > 1 and allows_no_rival(listing, column) {
      layout.rivals[column] = found.sorted().map(at => source.headings[at].shown)
    } else if found.first() is some(best) {
      layout.positions[column] = best
    }
  }

  layout
}

// A wrong guess at one of these would give figures or codes that look right.
table allows_no_rival(listing: Listing, column: Column) -> Bool {
  :reports   | :households               => true
  :gazetteer | :village or :village_code => true
  _          | _                         => false
}

pub fn Layout.position(self, column: Column) -> Size? { @positions.get(column) }

// A column that the sheet doesn't have reads as blank.
pub fn Layout.cell(self, row: Row, column: Column) -> Text {
  claim result == if @position(column) is some(found) { row.cells[found] } else { "" }

  at = @positions.get(column) else return ""
  row.cells[at]
}

pub fn Layout.insist_on(self, needed: [Column]) fails Unreadable {
  missing = needed.filter(column => not @positions.has(column))
  if missing.is_empty() { return }

  var message = "Choose the column for: {missing.map(column => column.title).join(", ")}."
  for column, headings in @rivals {
    message.add(" {column.title} could be “{headings.join("” or “")}”.")
  }

  fail Unreadable { message }
}
