import ./fixtures { match_rows, reports_heading, workbook_of }
import ./following
import ./workbook { first_sheet }

// With so few kinds of row there are many twins, and a row often comes back as it was.
type Count = Int where 0 <= it <= 2
type Action = edit_to(List<Count>) | correct(row: u8, count: Count) | doubt(row: u8)

fn as_rows(counts: [Count]) -> Text { counts.map(it => "Darwan,Markaz,Qala,{it}\n").join("") }

fn placed_with(counts: [Count], given: Answers) -> List<Placed> {
  if counts.is_empty() { [] } else { match_rows(as_rows(counts), given) }
}

fn doubted(all: [Placed]) -> Int { all.count(it => it.placement.steps[2].verdict == :left) }

test "every answer is obeyed or listed, and a correction lists no more" (actions: [Action; 8]) {
  set_time_limit(120s)
  var counts: List<Count> = [0, 0, 1, 0], given = Answers(), watched = Watched(), answered = 0
  for action in [Action.doubt(0), Action.doubt(3)][..] + actions {
    before = placed_with(counts, given)
    old_text = reports_heading + as_rows(counts)
    watched = watch(given, watched, before, action is :edit_to(_))
    var changes = following.Changes()
    match action {
      :edit_to(edited) => {
        counts = copy edited[..min(edited.size, 5)]
        changes = following.after_edit(first_sheet, old_text, reports_heading + as_rows(counts))
      }
      :correct(row, count) if not counts.is_empty() => {
        counts[row % counts.size] = count
        changes =
          following.after_correction(first_sheet, old_text, reports_heading + as_rows(counts))
      }
      :doubt(row) if not counts.is_empty() => {
        placed = before[row % counts.size]
        last = placed.placement.steps[2]
        if last.verdict != :left { answered += 1 }
        given[last.topic.for_report(placed.report.id)] = :cannot_tell
      }
      else => {}
    }

    given = following.follow(given, changes)
    watched = following.follow_watched(watched, changes)
    after = placed_with(counts, given)
    listed = find(given, watched, workbook_of([reports_heading + as_rows(counts)]), after)
    expect doubted(after) + listed.size == answered
    expect listed.all(it => it.written == "Qala" and not it.has_row)
    if action is :correct(..) { expect doubted(after) == doubted(before) }
  }
}
