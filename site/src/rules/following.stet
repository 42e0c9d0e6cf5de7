// Keeps each answer with its row when the rows' ids change, in an edit or a correction.
import ./answers { Answers, Topic, Watched }
import ./report_ids { sheet_of }
import ./sheet { Row, rows_in }
import ./workbook { SheetId }

// What becomes of the answers for an id. If it isn't here they stay.
pub type Changes = Map<Text, Fate>
pub type Fate = moved(Text) | set_aside | dropped

spec fn are_within(changes: Changes, sheet: SheetId) -> Bool {
  every id, fate in changes {
    sheet_of(id) == sheet and (if fate is :moved(new_id) { sheet_of(new_id) == sheet })
  }
}

// An edit to one row renumbers its twins below it. Their answers have to move with them, or each
// would be sent to the place that was picked for another.
pub fn after_edit(sheet: SheetId, old_text: Str, new_text: Str) -> Changes {
  claim are_within(result, sheet)

  changed_ids(sheet, rows_in(old_text), rows_in(new_text))
}

// A correction leaves each row at its number, so even the corrected one keeps its answers. They're
// about its names, and cease to apply if those have changed.
pub fn after_correction(sheet: SheetId, old_text: Str, new_text: Str) -> Changes {
  claim are_within(result, sheet)

  (old_ids, new_ids) = (by_number(sheet, rows_in(old_text)), by_number(sheet, rows_in(new_text)))
  var changes = Changes()
  for _, id in new_ids {
    invariant are_within(changes, sheet)

    changes[id] = :set_aside
  }

  for number, id in old_ids {
    changes[id] = if new_ids.get(number) is some(new_id) { :moved(new_id) } else { :dropped }
  }

  changes
}

fn by_number(sheet: SheetId, rows: [Row]) -> Map<Size, Text> {
  claim every _, id in result { sheet_of(id) == sheet }

  var numbered = Map<Size, Text>()
  for at, id in report_ids.of(sheet, rows) { numbered[rows[at].number] = id }
  numbered
}

pub fn follow(given: Answers, changes: Changes) -> Answers {
  // A change to one sheet neither takes an answer from another's rows, nor gives them one.
  claim every sheet: SheetId {
    if are_within(changes, sheet) {
      every topic: Topic {
        is_for_row_of(topic, sheet) or result.get(topic) == given.get(topic)
      }
    }
  }

  var followed = Answers()
  for topic, answer in given {
    invariant every sheet: SheetId {
      if are_within(changes, sheet) {
        every other: Topic {
          is_for_row_of(other, sheet)
            or followed.get(other) == if _rest.has(other) { none } else { given.get(other) }
        }
      }
    }

    if destination(topic, changes, it => given.has(it)) is some(next) { followed[next] = answer }
  }

  followed
}

pub fn follow_watched(watched: Watched, changes: Changes) -> Watched {
  claim every sheet: SheetId {
    if are_within(changes, sheet) {
      every topic: Topic {
        is_for_row_of(topic, sheet) or result.has(topic) == watched.has(topic)
      }
    }
  }

  Set.of(watched.filter_map(topic => destination(topic, changes, it => watched.has(it))))
}

// Returns the topic that an answer is kept under after the changes, unless it's dropped. One that's
// set aside mustn't take the place of another that was set aside earlier.
fn destination(topic: Topic, changes: Changes, is_taken: fn(Topic) -> Bool) -> Topic? {
  id = topic.report else return topic
  fate = changes.get(id) else return topic
  match fate {
    :moved(new_id) => topic.for_report(new_id)
    :set_aside => topic.for_report(report_ids.of_no_row(id, it => is_taken(topic.for_report(it))))
    :dropped => none
  }
}

spec fn is_for_row_of(topic: Topic, sheet: SheetId) -> Bool {
  topic.report is some(id) and sheet_of(id) == sheet
}

fn changed_ids(sheet: SheetId, before: [Row], after: [Row]) -> Changes {
  (old_cells, new_cells) = (before.map(row => row.cells), after.map(row => row.cells))
  (old_ids, new_ids) = (report_ids.of(sheet, before), report_ids.of(sheet, after))
  var above = old_cells.common_prefix(new_cells).size
  below = old_cells[above..].common_suffix(new_cells[above..]).size

  // Rows that were removed from a run of twins could have been anywhere in it.
  if after.size < before.size {
    above = min(above, after.size - old_cells.common_suffix(new_cells).size)
  }

  // If there are fewer twins than there were, there's no telling which of the edited ones are left.
  var changes = Changes()
  (old_counts, new_counts) = (count_twins(before), count_twins(after))
  for at in above..before.size - below {
    had = old_counts[old_cells[at]]
    if had > 1 and (new_counts.get(old_cells[at]) else 0) < had {
      changes[old_ids[at]] = :set_aside
    }
  }

  for from_end in 1..=below {
    (old_id, new_id) = (old_ids[before.size - from_end], new_ids[after.size - from_end])
    if old_id == new_id { continue }
    changes[old_id] = :moved(new_id)
    if not changes.has(new_id) { changes[new_id] = :set_aside }
  }

  changes
}

fn count_twins(rows: [Row]) -> Map<List<Text>, Int> {
  var counts = Map<List<Text>, Int>()
  for row in rows { counts.get_or_insert(row.cells, 0) += 1 }
  counts
}
