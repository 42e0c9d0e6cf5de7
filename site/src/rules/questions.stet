// Gathers the reports' names into questions, so that each is asked only once.
import ./answers { Answer, Answers, Topic }
import ./gazetteer { PlaceId }
import ./index { Index }
import ./matcher { Placed }
import ./reports { Report }
import ./spelling
import ./step { Step, find_contenders }

// `reports` are those that came to this step, of which there's at least one. A question stays in
// the list once it's settled, so that it can be looked at again.
pub data Question { step: Step, reports: List<Report> }

pub fn Question.written(self) -> Str { @reports[0].name(@step.topic.level) }

pub fn Question.households(self) -> Int { @reports.sum(report => report.households()) }

pub fn Question.is_open(self) -> Bool { @step.verdict == :open }

// Returns the questions from the top level down, and within a level, the most households first.
pub fn gather(all: [Placed]) -> List<Question> {
  // No name goes unasked, and a question lists no report that didn't come to it.
  claim every placed in all {
    every reached in placed.placement.steps {
      reached.verdict == :blank
        or any question in result { question.covers(reached, placed.report) }
    }
  }

  claim every question in result {
    question.reports.size > 0
      and every report in question.reports { came_to(all, question.step.topic, report) }
  }

  claim every at in 1..result.size {
    result[at - 1].step.topic.level.depth <= result[at].step.topic.level.depth
  }

  var by_topic = Map<Topic, Question>()
  for done, placed in all {
    invariant is_founded(by_topic, all)
    invariant every earlier in all[..done] {
      every reached in earlier.placement.steps { is_gathered(by_topic, reached, earlier.report) }
    }

    for at, reached in placed.placement.steps {
      invariant is_founded(by_topic, all)
      invariant every earlier in all[..done] {
        every other in earlier.placement.steps { is_gathered(by_topic, other, earlier.report) }
      }

      invariant every other in placed.placement.steps[..at] {
        is_gathered(by_topic, other, placed.report)
      }

      if reached.verdict == :blank { continue }
      edit question = by_topic.get_or_insert(reached.topic, Question { step: reached, reports: [] })
      question.reports.push(placed.report)
    }
  }

  by_topic.values().sorted_by(it => (it.step.topic.level.depth, -it.households()))
}

spec fn Question.covers(self, reached: Step, report: Report) -> Bool {
  @step.topic == reached.topic and @reports.has(report)
}

spec fn came_to(all: [Placed], topic: Topic, report: Report) -> Bool {
  any placed in all {
    placed.report == report and any reached in placed.placement.steps { reached.topic == topic }
  }
}

spec fn is_gathered(by_topic: Map<Topic, Question>, reached: Step, report: Report) -> Bool {
  reached.verdict == :blank
    or (by_topic.get(reached.topic) is some(question) and question.covers(reached, report))
}

spec fn is_founded(by_topic: Map<Topic, Question>, all: [Placed]) -> Bool {
  every topic, question in by_topic {
    question.step.topic == topic
      and question.reports.size > 0
      and every report in question.reports { came_to(all, topic, report) }
  }
}

// Why a name was matched.
pub table Basis | label: Str {
  exact         | "Exact"
  code          | "Code"
  other_name    | "Listed name"
  equivalent    | "Equivalent"
  learned       | "Learned"
  picked        | "Picked"
}

pub fn basis(names: Index, given: Answers, topic: Topic, id: PlaceId) -> Basis {
  place = names.list.places[id]
  if topic.report is not none { return :picked }
  if spelling.plain(place.name) == topic.spelling { return :exact }
  if place.has_code(topic.spelling) { return :code }
  if answers.picks(given.get(topic), place) { return :learned }
  is_listed = place.other_names.any(name => spelling.plain(name) == topic.spelling)
  if is_listed { :other_name } else { :equivalent }
}

// Answers the question for all of its reports, and for any that come later.
pub fn answer_all(edit given: Answers, names: Index, question: Question, answer: Answer) {
  claim if confirms_code(names, question.step, answer) {
    not given.has(question.step.topic)
  } else {
    given.get(question.step.topic) == answer
  }

  // No other answer changes, except that a lone report may be given this one too.
  claim every other: Topic {
    other == question.step.topic
      or given.get(other) == (old given).get(other)
      or (question.reports is [lone]
        and other == question.step.topic.for_report(lone.id)
        and given.get(other) == answer)
  }

  topic = question.step.topic
  if confirms_code(names, question.step, answer) {
    given.retain((other, _) => other != topic)
  } else {
    given[topic] = answer
  }

  // A spelling can't choose between namesakes. With one report, though, it's clear whom the choice
  // was for, and there's no need to ask again.
  if topic.report is none and question.reports is [only] {
    is_tied = find_contenders(names, given, topic, question.step.area).size > 1
    if is_tied { answer_one(edit given, question, only.id, answer) }
  }
}

// Whether an answer for every report just says that a code means its own place, which is nothing to
// learn.
fn confirms_code(names: Index, asked: Step, answer: Answer) -> Bool {
  coded = names.list.coded(asked.topic.spelling, asked.topic.level, asked.area)
  asked.topic.report is none and coded.any(id => answers.picks(answer, names.list.places[id]))
}

// Answers the question for just one report, and learns nothing from it.
pub fn answer_one(edit given: Answers, question: Question, report_id: Str, answer: Answer) {
  spec own = question.step.topic.for_report(report_id)
  claim given.get(own) == answer
  claim every other: Topic { other == own or given.get(other) == (old given).get(other) }

  given[question.step.topic.for_report(report_id)] = answer
}

// Removes an answer. A lone report's pick may have taught its spelling too, which goes with it.
pub fn take_back(edit given: Answers, topic: Topic, all: [Question]) {
  shared = topic.for_every_report()
  is_lone = all.all(it => it.step.topic == topic or it.step.topic.for_every_report() != shared)
  has_taught = is_lone and given.get(shared) == given.get(topic)
  given.retain((other, _) => other != topic and not (has_taught and other == shared))
}
