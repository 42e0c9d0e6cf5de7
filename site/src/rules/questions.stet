// Gathers the reports' names into questions, so that each is asked only once.
import ./answers { Answer, Answers, Topic }
import ./gazetteer { PlaceId }
import ./index { Index }
import ./matcher { Placed }
import ./reports { Report }
import ./spelling
import ./step { Step, find_contenders }

// `reports` are those that came to this step, of which there's at least one. A question stays in
// the list once it's settled, so that it can be looked at again.
pub data Question { step: Step, reports: List<Report> }

pub fn Question.written(self) -> Str { @reports[0].name(@step.topic.level) }

pub fn Question.households(self) -> Int { @reports.sum(report => report.households()) }

pub fn Question.is_open(self) -> Bool { @step.verdict == :open }

// Returns the questions from the top level down, and within a level, the most households first.
pub fn gather(all: [Placed]) -> List<Question> {
  var by_topic = Map<Topic, Question>()
  for placed in all {
    for reached in placed.placement.steps {
      if reached.verdict == :blank { continue }
      edit question = by_topic.get_or_insert(reached.topic, Question { step: reached, reports: [] })
      question.reports.push(placed.report)
    }
  }

  by_topic.values().sorted_by(it => (it.step.topic.level.depth, -it.households()))
}

// Why a name was matched.
pub table Basis | label: Str {
  exact         | "Exact"
  other_name    | "Listed name"
  equivalent    | "Equivalent"
  learned       | "Learned"
  picked        | "Picked"
}

pub fn basis(names: Index, given: Answers, topic: Topic, id: PlaceId) -> Basis {
  place = names.list.places[id]
  if topic.report is not none { return :picked }
  if spelling.plain(place.name) == topic.spelling { return :exact }
  if given.get(topic) == :place(place.code) { return :learned }
  is_listed = place.other_names.any(name => spelling.plain(name) == topic.spelling)
  if is_listed { :other_name } else { :equivalent }
}

// Answers the question for all of its reports, and for any that come later.
pub fn answer_all(edit given: Answers, names: Index, question: Question, answer: Answer) {
  claim given.get(question.step.topic) == answer

  // No other answer changes, except that a lone report may be given this one too.
  claim every other: Topic {
    other == question.step.topic
      or given.get(other) == (old given).get(other)
      or (question.reports is [lone]
        and other == Topic { ..question.step.topic, report: lone.id }
        and given.get(other) == answer)
  }

  topic = question.step.topic
  given[topic] = answer

  // A spelling can't choose between namesakes. With one report, though, it's clear whom the choice
  // was for, and there's no need to ask again.
  if topic.report is none and question.reports is [only] {
    is_tied = find_contenders(names, given, topic, question.step.area).size > 1
    if is_tied { answer_one(edit given, question, only.id, answer) }
  }
}

// Answers the question for just one report, and learns nothing from it.
pub fn answer_one(edit given: Answers, question: Question, report_id: Str, answer: Answer) {
  spec personal = Topic { ..question.step.topic, report: report_id }
  claim given.get(personal) == answer
  claim every other: Topic {
    other == personal or given.get(other) == (old given).get(other)
  }

  given[Topic { ..question.step.topic, report: report_id }] = answer
}
