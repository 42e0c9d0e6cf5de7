// What ties an answer to one report. An id is made from the row's sheet and cells, so it's the same
// after rows are added or sorted. Twins, which have the very same cells, are numbered in their
// order.
import json
import ./answers { Answers, Topic }
import ./sheet { Row, Sheet }

// A sheet keeps its id when it's renamed.
pub type SheetId = Size

pub const first_sheet: SheetId = 1

// An id starts with its sheet's. The first sheet's have nothing there, like those that were saved
// before there were sheets.
fn prefix(sheet: SheetId) -> Text {
  if sheet == first_sheet { "" } else { "{sheet}" }
}

pub fn sheet_of(id: Str) -> SheetId {
  (before, some(_)) = id.cut('[') else return first_sheet
  number = before.to_int() else return first_sheet
  SheetId.of(number) else first_sheet
}

pub fn of(sheet: SheetId, rows: [Row]) -> List<Text> {
  claim result.size == rows.size
  claim every at, id in result { not result[..at].has(id) }
  claim every id in result { sheet_of(id) == sheet }

  within_sheet(rows).map(id => prefix(sheet) + id)
}

fn within_sheet(rows: [Row]) -> List<Text> {
  claim every id in result { id.starts_with("[") }
  claim result.size == rows.size
  claim every at, id in result { not result[..at].has(id) }

  var ids = List<Text>(), times_seen = Map<Text, Int>()
  for row in rows {
    invariant every at, id in ids { not ids[..at].has(id) }
    invariant every id in ids {
      any earlier, count in times_seen {
        any number in 1..=count { is_id(id, earlier, number) }
      }
    }

    invariant every _, count in times_seen { count > 0 }

    content = json.encode(row.cells)
    prove content.ends_with("]")
    edit times = times_seen.get_or_insert(content, 0)
    times += 1
    ids.push("{content}{times}")
  }

  ids
}

spec fn is_id(id: [u8], content: [u8], number: Int) -> Bool {
  content.ends_with("]") and id == content + signed_decimal(number)
}

// A number has no bracket, so there's just one way to take an id apart.
proof fn id_has_one_reading(id: [u8], content: [u8], number: Int, other: [u8], other_number: Int) {
  about is_id(id, content, number), is_id(id, other, other_number)
  claim if is_id(id, content, number) and is_id(id, other, other_number) {
    content == other and number == other_number
  }
}

pub fn in_text(sheet: SheetId, text: Str) -> List<Text> { of(sheet, rows_in(text)) }

// Returns the cells of the row that an id was made from, even if that row has gone.
pub fn cells_in(id: Str) -> List<Text> {
  inside = id.cut_last(']').0.cut('[').1 else return []
  json.try_decode<List<Text>>("[{inside}]") else []
}

// What becomes of the answers for an id. If it isn't here they stay. One that's set aside never
// applies again, and is kept only so that the person can be told.
pub type Changes = Map<Text, Fate>
pub type Fate = moved(Text) | set_aside | dropped

spec fn are_within(changes: Changes, sheet: SheetId) -> Bool {
  every id, fate in changes {
    sheet_of(id) == sheet and (if fate is :moved(new_id) { sheet_of(new_id) == sheet })
  }
}

// An edit to one row renumbers its twins below it. Their answers have to move with them, or each
// would be sent to the place that was picked for another.
pub fn after_edit(sheet: SheetId, old_text: Str, new_text: Str) -> Changes {
  claim are_within(result, sheet)

  changed_ids(sheet, rows_in(old_text), rows_in(new_text))
}

// A correction leaves each row at its number, so even the corrected one keeps its answers. They're
// about its names, and cease to apply if those have changed.
pub fn after_correction(sheet: SheetId, old_text: Str, new_text: Str) -> Changes {
  claim are_within(result, sheet)

  (old_ids, new_ids) = (by_number(sheet, rows_in(old_text)), by_number(sheet, rows_in(new_text)))
  var changes = Changes()
  for _, id in new_ids {
    invariant are_within(changes, sheet)

    changes[id] = :set_aside
  }

  for number, id in old_ids {
    changes[id] = if new_ids.get(number) is some(new_id) { :moved(new_id) } else { :dropped }
  }

  changes
}

fn by_number(sheet: SheetId, rows: [Row]) -> Map<Size, Text> {
  claim every _, id in result { sheet_of(id) == sheet }

  var numbered = Map<Size, Text>()
  for at, id in of(sheet, rows) { numbered[rows[at].number] = id }
  numbered
}

pub fn follow(given: Answers, changes: Changes) -> Answers {
  // A change to one sheet neither takes an answer from another's rows, nor gives them one.
  claim every sheet: SheetId {
    if are_within(changes, sheet) {
      every topic: Topic {
        is_for_row_of(topic, sheet) or result.get(topic) == given.get(topic)
      }
    }
  }

  var followed = Answers()
  for topic, answer in given {
    invariant every sheet: SheetId {
      if are_within(changes, sheet) {
        every other: Topic {
          is_for_row_of(other, sheet)
            or followed.get(other) == if _rest.has(other) { none } else { given.get(other) }
        }
      }
    }

    if topic.report is some(id) and changes.get(id) is some(fate) {
      match fate {
        :moved(new_id) => followed[topic.for_report(new_id)] = answer
        :set_aside => followed[put_aside(given, topic, id)] = answer
        :dropped => {}
      }
    } else {
      followed[topic] = answer
    }
  }

  followed
}

spec fn is_for_row_of(topic: Topic, sheet: SheetId) -> Bool {
  topic.report is some(id) and sheet_of(id) == sheet
}

// No row's id ends in a dash. There are more of them if an earlier answer was set aside too.
fn put_aside(given: Answers, topic: Topic, id: Str) -> Topic {
  claim is_for_row_of(result, sheet_of(id))

  var spare: Text = "{id}-"
  while given.has(topic.for_report(spare)) { spare.add("-") }

  topic.for_report(spare)
}

fn rows_in(text: Str) -> List<Row> {
  source = Sheet.read(text) catch _ { return [] }
  source.rows
}

fn changed_ids(sheet: SheetId, before: [Row], after: [Row]) -> Changes {
  (old_cells, new_cells) = (before.map(row => row.cells), after.map(row => row.cells))
  (old_ids, new_ids) = (of(sheet, before), of(sheet, after))
  var above = old_cells.common_prefix(new_cells).size
  below = old_cells[above..].common_suffix(new_cells[above..]).size

  // Rows that were removed from a run of twins could have been anywhere in it.
  if after.size < before.size {
    above = min(above, after.size - old_cells.common_suffix(new_cells).size)
  }

  // If there are fewer twins than there were, there's no telling which of the edited ones are left.
  var changes = Changes()
  (old_counts, new_counts) = (count_twins(before), count_twins(after))
  for at in above..before.size - below {
    had = old_counts[old_cells[at]]
    if had > 1 and (new_counts.get(old_cells[at]) else 0) < had {
      changes[old_ids[at]] = :set_aside
    }
  }

  for from_end in 1..=below {
    (old_id, new_id) = (old_ids[before.size - from_end], new_ids[after.size - from_end])
    if old_id == new_id { continue }
    changes[old_id] = :moved(new_id)
    if not changes.has(new_id) { changes[new_id] = :set_aside }
  }

  changes
}

fn count_twins(rows: [Row]) -> Map<List<Text>, Int> {
  var counts = Map<List<Text>, Int>()
  for row in rows { counts.get_or_insert(row.cells, 0) += 1 }
  counts
}
