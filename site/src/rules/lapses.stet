// The answers for single rows that an edit has stopped from applying. answers.stet has the
// states that such an answer can be in.
import ./answers { Answer, Answers, Topic, Watched }
import ./matcher { Placed }
import ./report_ids
import ./spelling
import ./step { Step }
import ./workbook { SheetId, Workbook }

// `written` is the name as its row had it. If that row is still there, it's the columns or the
// gazetteer that changed.
pub data Lapse { key topic: Topic, answer: Answer, sheet: SheetId, written: Text, has_row: Bool }

// Returns the answers to watch through a change that's about to be made. One that applies now is
// watched if a list is being edited. It isn't if the change is a correction or another answer,
// which may be meant to end it.
pub fn watch(given: Answers, watched: Watched, all: [Placed], is_edit: Bool) -> Watched {
  claim every topic, _ in given {
    result.has(topic) == if applies(all, topic) { is_edit } else { watched.has(topic) }
  }

  in_force = applying(all)
  Set.of(given.keys().filter(it => if in_force.has(it) { is_edit } else { watched.has(it) }))
}

pub fn find(given: Answers, watched: Watched, book: Workbook, all: [Placed]) -> List<Lapse> {
  // A watched answer either applies or is listed.
  claim every topic, _ in given {
    if topic.report is not none and watched.has(topic) {
      applies(all, topic) or any lapse in result { lapse.topic == topic }
    }
  }

  // So dismissing the list never forgets a learned spelling, or an answer that applies.
  claim every lapse in result {
    lapse.topic.report is not none
      and not applies(all, lapse.topic)
      and given.get(lapse.topic) == lapse.answer
  }

  in_force = applying(all)
  unused = given.filter((topic, _) => topic.report is not none and not in_force.has(topic))
  if unused.is_empty() { return [] }

  ids = Set.of(book.sheets.flat_map(it => report_ids.in_text(it.id, it.pasted.text)))
  var found = List<Lapse>()
  for topic, answer in unused {
    id = topic.report else panic("it's for a single row")
    has_row = ids.has(id)
    written = report_ids.cells_in(id).first_where(cell => spelling.plain(cell) == topic.spelling)
    if why_unused(topic, watched, has_row, written is not none).is_listed {
      sheet = report_ids.sheet_of(id)
      found.push(Lapse { topic, answer, sheet, written: written else topic.spelling, has_row })
    }
  }

  found
}

// Why an answer for one row isn't in use, and whether Paste lists it.
table Cause     | is_listed: Bool {
  edit_on_paste | true
  waiting       | false
  on_purpose    | false
  row_gone      | true
}

// `has_name` is whether the cells in the answer's id have the name that it's about.
fn why_unused(topic: Topic, watched: Watched, has_row: Bool, has_name: Bool) -> Cause {
  if watched.has(topic) { return :edit_on_paste }

  // It's only a copy, of an answer that would then be listed twice.
  if topic.is_waiting { return :waiting }

  // No edit ended it, so a correction, an equivalence or another answer did.
  if has_row { return :on_purpose }

  // The name itself was changed in Correct, so the answer had ended before its row went.
  if not has_name { return :on_purpose }

  // One that was set aside comes here too, since no row has its id.
  :row_gone
}

fn applying(all: [Placed]) -> Set<Topic> {
  claim every topic: Topic { result.has(topic) == applies(all, topic) }

  var topics = Set<Topic>()
  for placed in all {
    for reached in placed.placement.steps {
      if obeys_own_answer(reached) { topics.add(reached.topic) }
    }
  }

  topics
}

spec fn applies(all: [Placed], topic: Topic) -> Bool {
  any placed in all {
    any reached in placed.placement.steps { reached.topic == topic and obeys_own_answer(reached) }
  }
}

// A step that's about one report is open until that report has an answer that it can use.
fn obeys_own_answer(reached: Step) -> Bool {
  reached.topic.report is not none and reached.verdict != :open
}
