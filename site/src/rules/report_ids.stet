// What ties an answer to one report. An id is made from the row's cells, so it's the same after
// rows are added or sorted. Twins, which have the very same cells, are numbered in their order.
import json
import ./answers { Answers, Topic }
import ./sheet { Row, Sheet }

pub fn of(rows: [Row]) -> List<Text> {
  claim result.size == rows.size
  claim every at, id in result { not result[..at].has(id) }

  var ids = List<Text>(), times_seen = Map<Text, Int>()
  for row in rows {
    invariant every at, id in ids { not ids[..at].has(id) }
    invariant every id in ids {
      any earlier, count in times_seen {
        any number in 1..=count { is_id(id, earlier, number) }
      }
    }

    invariant every _, count in times_seen { count > 0 }

    content = json.encode(row.cells)
    prove content.ends_with("]")
    edit times = times_seen.get_or_insert(content, 0)
    times += 1
    ids.push("{content}{times}")
  }

  ids
}

spec fn is_id(id: [u8], content: [u8], number: Int) -> Bool {
  content.ends_with("]") and id == content + signed_decimal(number)
}

// A number has no bracket, so there's just one way to take an id apart.
proof fn id_has_one_reading(id: [u8], content: [u8], number: Int, other: [u8], other_number: Int) {
  about is_id(id, content, number), is_id(id, other, other_number)
  claim if is_id(id, content, number) and is_id(id, other, other_number) {
    content == other and number == other_number
  }
}

// An edit to one row renumbers its twins below it. Their answers have to move with them, or each
// would be sent to the place that was picked for another.
pub fn follow_edit(take given: Answers, old_text: Str, new_text: Str) -> Answers {
  if given.all((topic, _) => topic.report is none) { return given }
  follow(given, changed_ids(rows_in(old_text), rows_in(new_text)))
}

// A correction leaves each row at its number, so even the corrected one keeps its answers. They're
// about its names, and cease to apply if those have changed.
pub fn follow_correction(take given: Answers, old_text: Str, new_text: Str) -> Answers {
  (old_ids, new_ids) = (by_number(rows_in(old_text)), by_number(rows_in(new_text)))
  var changes = Changes()
  for _, id in new_ids { changes[id] = none }
  for number, id in old_ids { changes[id] = new_ids.get(number) }
  follow(given, changes)
}

fn by_number(rows: [Row]) -> Map<Size, Text> {
  var numbered = Map<Size, Text>()
  for at, id in of(rows) { numbered[rows[at].number] = id }
  numbered
}

// What becomes of the answers for an id. With none they're dropped, and if it isn't here they stay.
type Changes = Map<Text, Text?>

fn follow(given: Answers, changes: Changes) -> Answers {
  var followed = Answers()
  for topic, answer in given {
    if topic.report is some(id) and changes.get(id) is some(new_id) {
      if new_id is not none { followed[Topic { ..topic, report: new_id }] = answer }
    } else {
      followed[topic] = answer
    }
  }

  followed
}

fn rows_in(text: Str) -> List<Row> {
  source = Sheet.read(text) catch _ { return [] }
  source.rows
}

fn changed_ids(before: [Row], after: [Row]) -> Changes {
  (old_cells, new_cells) = (before.map(row => row.cells), after.map(row => row.cells))
  (old_ids, new_ids) = (of(before), of(after))
  var above = old_cells.common_prefix(new_cells).size
  below = old_cells[above..].common_suffix(new_cells[above..]).size

  // Rows that were removed from a run of twins could have been anywhere in it.
  if after.size < before.size {
    above = min(above, after.size - old_cells.common_suffix(new_cells).size)
  }

  // If there are fewer twins than there were, there's no telling which of the edited ones are left.
  var changes = Changes()
  (old_counts, new_counts) = (count_twins(before), count_twins(after))
  for at in above..before.size - below {
    had = old_counts[old_cells[at]]
    if had > 1 and (new_counts.get(old_cells[at]) else 0) < had { changes[old_ids[at]] = none }
  }

  for from_end in 1..=below {
    (old_id, new_id) = (old_ids[before.size - from_end], new_ids[after.size - from_end])
    if old_id == new_id { continue }
    changes[old_id] = some(new_id)
    if not changes.has(new_id) { changes[new_id] = none }
  }

  changes
}

fn count_twins(rows: [Row]) -> Map<List<Text>, Int> {
  var counts = Map<List<Text>, Int>()
  for row in rows { counts.get_or_insert(row.cells, 0) += 1 }
  counts
}
