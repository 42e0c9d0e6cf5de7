// An answer is kept under the area where it was given. When Correct fills in or empties a row's
// province or district, the row is looked for in another area, and takes its answers along.
// `carry` makes a waiting copy of each, and `settle` puts it in use once the new area is known.
import ./answers { Answers, Topic, chosen, picks }
import ./gazetteer { Gazetteer, PlaceId }
import ./index { Index }
import ./matcher { place }
import ./reports { Report }
import ./spelling
import ./step { Step }

// The two reports are one row, with one id, before and after a correction.
pub fn carry(edit given: Answers, names: Index, before: Report, after: Report) {
  // No learned spelling changes, and nor does another row's answer.
  claim every topic: Topic {
    topic.report == after.id or given.get(topic) == (old given).get(topic)
  }

  for reached in unmoved_steps(names, given, before, after) {
    is_unchanged = spelling.plain(after.name(reached.topic.level)) == reached.topic.spelling
    if is_unchanged and obeys_answer(names.list, given, reached) {
      answer = copy given[reached.topic]
      given[Topic { ..reached.topic.for_report(after.id), is_waiting: true }] = answer
    }
  }

  settle_row(edit given, names, after)
}

// Returns the row's steps from before the correction, except those that it moved to another area.
//
// Replacing one name by another may be a move, or just a new spelling of the same place. Filling in
// or emptying is never a move, but changes the area too, and one correction can do both. So the row
// is placed as if only the replacing had been done. A step holds the area that it was taken in, so
// one that comes out the same wasn't moved, and any change to its area is from filling or emptying.
fn unmoved_steps(names: Index, given: Answers, before: Report, after: Report) -> List<Step> {
  only_replaced = Report {
    ..after,
    province: only_if_replaced(before.province, after.province),
    district: only_if_replaced(before.district, after.district),
  }

  still_taken = place(names, given, only_replaced).steps
  place(names, given, before).steps.filter(it => still_taken.has(it))
}

fn only_if_replaced(before: Str, after: Str) -> Text {
  is_blank = [before, after].any(name => spelling.is_blank(spelling.plain(name)))
  if is_blank { before } else { after }
}

fn obeys_answer(list: Gazetteer, given: Answers, reached: Step) -> Bool {
  :matched(id) = reached.verdict else return reached.verdict == :left
  picks(given.get(reached.topic), list.places[id])
}

// A name that was filled in may have to be confirmed, and the answers below it wait until it is.
pub fn settle(edit given: Answers, names: Index, all: [Report]) {
  claim every topic: Topic {
    all.any(it => topic.report == it.id) or given.get(topic) == (old given).get(topic)
  }

  ids = Set.of(given.keys().filter(it => it.is_waiting).filter_map(it => it.report))
  for report in all {
    if ids.has(report.id) { settle_row(edit given, names, report) }
  }
}

fn settle_row(edit given: Answers, names: Index, report: Report) {
  claim every topic: Topic {
    topic.report == report.id or given.get(topic) == (old given).get(topic)
  }

  // The district's answer goes first, since it decides where the village is looked for.
  waiting = given.keys().filter(it => it.is_waiting and it.report == report.id)
  for topic in waiting.sorted_by(it => it.level.depth) {
    reached = place(names, given, report).steps.get(topic.level.depth - 1) else continue
    arrive(edit given, names.list, topic, reached)
  }
}

// `reached` is the step that the answer was waiting for. A pick that's outside its area stays where
// it was given, as it does when a report is moved.
fn arrive(edit given: Answers, list: Gazetteer, waiting: Topic, reached: Step) {
  proved require waiting.is_waiting

  // An answer that still fits becomes the row's own in its new area, where `decide` obeys it.
  spec own = Topic { ..waiting, within: reached.topic.within, is_waiting: false }
  spec carried = (old given).get(waiting)
  claim if own.within != waiting.within and carried == :cannot_tell { given.get(own) == carried }
  claim every id: PlaceId {
    if own.within != waiting.within
        and list.is_choice(id, waiting.level, reached.area)
        and picks(carried, list.places[id]) {
      given.get(own) == carried
    }
  }

  claim every topic: Topic {
    topic.report == waiting.report or given.get(topic) == (old given).get(topic)
  }

  answer = copy (given.get(waiting) else return)
  still_fits =
    answer == :cannot_tell or chosen(list, answer, waiting.level, reached.area) is not none
  given.retain((topic, _) => topic != waiting)
  if not still_fits or reached.topic.within == waiting.within { return }

  left_behind = Topic { ..waiting, is_waiting: false }
  given.retain((topic, _) => topic != left_behind)
  given[Topic { ..left_behind, within: reached.topic.within }] = answer
}
