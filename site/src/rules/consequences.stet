// What becomes of a report once an answer is recorded. A claim can't make a call that edits, so
// each function here takes the page's own steps, and claims how they end. The page calls none.
import ./answers { Answer, Answers }
import ./gazetteer { Gazetteer, Level, PlaceId }
import ./index { Index }
import ./learned
import ./questions { Question, answer_all, answer_one }
import ./reports { Report }
import ./step { Step, decide }

// One of a report's names, and the area that it's looked for in.
pub data Lookup { report: Report, level: Level, area: PlaceId? }

fn Lookup.step(self, names: Index, given: Answers) -> Step {
  decide(names, given, @report, @level, @area)
}

// Whether the answer picks this place, from among those that the name could stand for.
spec fn Lookup.is_picked(self, list: Gazetteer, answer: Answer, id: PlaceId) -> Bool {
  list.is_choice(id, @level, @area) and answers.picks(answer, list.places[id])
}

// An answer for one report is obeyed by that report.
pub fn of_own_answer(
  names: Index,
  take given: Answers,
  lookup: Lookup,
  asked: List<Report>,
  answer: Answer,
) -> Step {
  claim if result.verdict != :blank and answer == :cannot_tell { result.verdict == :left }
  claim every id: PlaceId {
    if result.verdict != :blank and lookup.is_picked(names.list, answer, id) {
      result.verdict == :matched(id)
    }
  }

  question = Question { step: lookup.step(names, given), reports: asked }
  answer_one(edit given, question, lookup.report.id, answer)
  lookup.step(names, given)
}

// It moves no other report, at any level. This returns the step before and after.
pub fn of_anothers_answer(
  names: Index,
  take given: Answers,
  lookup: Lookup,
  question: Question,
  report_id: Str,
  answer: Answer,
) -> (Step, Step) {
  claim report_id == lookup.report.id or result.0 == result.1

  before = lookup.step(names, given)
  answer_one(edit given, question, report_id, answer)
  (before, lookup.step(names, given))
}

// An answer for all of a question's reports is obeyed by each.
pub fn of_shared_answer(
  names: Index,
  take given: Answers,
  lookup: Lookup,
  asked: List<Report>,
  answer: Answer,
) -> Step {
  require asked.has(lookup.report)

  claim if result.verdict != :blank and answer == :cannot_tell { result.verdict == :left }

  // A pick never sends a report to another place. At worst it's one of several that could mean a
  // namesake, and is asked about by itself. That a place goes by its own name is only tested.
  claim every id: PlaceId {
    if result.verdict != :blank
        and lookup.is_picked(names.list, answer, id)
        and names.is_called(id, names.list.places[id].name) {
      result.verdict == :matched(id)
        or (asked.size > 1
          and result.verdict == :open
          and result.topic.report == lookup.report.id
          and result.contenders.has(id))
    }
  }

  question = Question { step: lookup.step(names, given), reports: asked }
  answer_all(edit given, names, question, answer)
  lookup.step(names, given)
}

// On a new day, a report is never stopped by yesterday's doubt, or sent to yesterday's namesake,
// even if its row is the very same.
pub fn of_a_new_day(names: Index, take given: Answers, lookup: Lookup) -> Step {
  claim result.verdict != :left
  claim if result.verdict is :matched(id) { result.contenders == [id] }

  lookup.step(names, learned.keep_for_new_day(given))
}
