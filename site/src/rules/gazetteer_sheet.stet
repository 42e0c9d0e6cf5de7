// Reads a gazetteer from a sheet that has a row for each village.
import unicode
import ./columns { Layout, code_column, name_column }
import ./gazetteer { Code, Gazetteer, Level, Place, PlaceId }
import ./sheet { Row, Sheet, Unreadable }
import ./spelling

// One bad row refuses the whole list. If it were skipped, a village's namesake would look like the
// only one, and would be matched as certain.
pub fn read(source: Sheet, layout: Layout) -> Gazetteer fails Unreadable {
  layout.insist_on([:province, :district, :village, :village_code])

  var list = Gazetteer(), stand_ins = StandIns {}
  for row in source.rows { add_row(edit list, edit stand_ins, row, layout) }
  list
}

// A row may stop at its district or its province, for one that has no villages listed.
fn add_row(edit list: Gazetteer, edit stand_ins: StandIns, row: Row, layout: Layout)
    fails Unreadable {
  deepest = Level.all.last_where(level => {
    layout.cell(row, name_column(level)) != "" or layout.cell(row, code_column(level)) != ""
  }) else return

  var parent: PlaceId? = none
  for level in Level.all[..deepest.depth] {
    place = read_place(list, edit stand_ins, row, layout, level, parent)
    parent = list.add(place) catch taken {
      fail Unreadable { message: describe_clash(list, row, place, list.places[taken.by]) }
    }
  }
}

fn describe_clash(list: Gazetteer, row: Row, place: Place, owner: Place) -> Text {
  area: Text = if owner.parent is some(id) { " in {list.places[id].name}" } else { "" }
  may_be_one_village = place.code.level == :village and place.parent == owner.parent
  advice = if may_be_one_village { " A village’s second name belongs in Other names." } else { "" }
  "Row {row.number} gives {place.name} the code {place.code.text}, "
    + "which already belongs to {owner.name}{area}.{advice}"
}

fn read_place(
  list: Gazetteer,
  edit stand_ins: StandIns,
  row: Row,
  layout: Layout,
  level: Level,
  parent: PlaceId?,
) -> Place {
  name = layout.cell(row, name_column(level))
  if name == "" {
    fail Unreadable { message: "Row {row.number} has no {level.name} name." }
  }

  is_code_made_up = layout.position(code_column(level)) is none
  text: Text = if is_code_made_up {
    stand_ins.code_for(name, parent.map(id => list.places[id].code.text))
  } else {
    layout.cell(row, code_column(level))
  }

  if text == "" {
    fail Unreadable { message: "Row {row.number} has no {level.name} code." }
  }

  other_names = if level == :village { split_names(layout.cell(row, :other_names)) } else { [] }
  Place { code: Code { level, text }, is_code_made_up, name, other_names, parent }
}

// A list with no column for its provinces' or districts' codes has their names stand in, each as it
// was first written.
type StandIns { codes: Map<(Text?, Text, List<Char>), Text> = Map() }

// Capitals and punctuation don't make another area. Accents do, as they may be all that parts two.
fn StandIns.code_for(edit self, name: Str, parent_code: Text?) -> Text {
  accented = unicode.lower(name).chars.list().filter(unicode.is_word_char)
  code: Text = if parent_code is some(above) { "{above}/{name}" } else { name }
  @codes.get_or_insert((parent_code, spelling.plain(name), accented), code)
}

fn split_names(cell: Str) -> List<Text> {
  names = cell.replace(",", ";").split(';').list().map(name => Text(unicode.trim(name)))
  names.filter(name => not spelling.is_blank(spelling.plain(name)))
}
