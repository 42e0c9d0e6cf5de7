// What ties an answer to one report. An id is made from the row's cells, so it's the same after
// rows are added or sorted. Twins, which have the very same cells, are numbered in their order.
import json
import ./answers { Answers, Topic }
import ./sheet { Row, Sheet }

pub fn of(rows: [Row]) -> List<Text> {
  claim result.size == rows.size
  claim every at, id in result { not result[..at].has(id) }

  var ids = List<Text>(), times_seen = Map<Text, Int>()
  for row in rows {
    invariant every at, id in ids { not ids[..at].has(id) }
    invariant every id in ids {
      any earlier, count in times_seen {
        any number in 1..=count { is_id(id, earlier, number) }
      }
    }

    invariant every _, count in times_seen { count > 0 }

    content = json.encode(row.cells)
    prove content.ends_with("]")
    edit times = times_seen.get_or_insert(content, 0)
    times += 1
    ids.push("{content}{times}")
  }

  ids
}

spec fn is_id(id: [u8], content: [u8], number: Int) -> Bool {
  content.ends_with("]") and id == content + signed_decimal(number)
}

// A number has no bracket, so there's just one way to take an id apart.
proof fn id_has_one_reading(id: [u8], content: [u8], number: Int, other: [u8], other_number: Int) {
  about is_id(id, content, number), is_id(id, other, other_number)
  claim if is_id(id, content, number) and is_id(id, other, other_number) {
    content == other and number == other_number
  }
}

// An edit to one row renumbers its twins below it. Their answers have to move with them, or each
// would be sent to the place that was picked for another.
pub fn follow_edit(take given: Answers, old_text: Str, new_text: Str) -> Answers {
  if given.all((topic, _) => topic.report is none) { return given }
  moves = renumbered(Sheet.read(old_text).rows, Sheet.read(new_text).rows) catch _ { return given }

  taken_over = Set.of(moves.values())
  var followed = Answers()
  for topic, answer in given {
    if topic.report is some(id) and moves.get(id) is some(new_id) {
      followed[Topic { ..topic, report: new_id }] = answer
    } else if not (topic.report is some(id) and taken_over.has(id)) {
      followed[topic] = answer
    }
  }

  followed
}

// Returns the new id for each old one that has changed, among the rows below the edit.
fn renumbered(before: [Row], after: [Row]) -> Map<Text, Text> {
  (old_cells, new_cells) = (before.map(row => row.cells), after.map(row => row.cells))
  above = old_cells.common_prefix(new_cells).size
  below = old_cells[above..].common_suffix(new_cells[above..]).size

  (old_ids, new_ids) = (of(before), of(after))
  var moves = Map<Text, Text>()
  for from_end in 1..=below {
    (old_id, new_id) = (old_ids[before.size - from_end], new_ids[after.size - from_end])
    if old_id != new_id { moves[old_id] = new_id }
  }

  moves
}
