// Which question is being looked at, and the answer that's being put together for it.
import router
import widgets/toasts
import ./desk
import ./rules/candidates
import ./rules/answers { Answer, Topic }
import ./rules/gazetteer { Level, PlaceId }
import ./rules/questions { Question }
import ./saved

const shortlist_size = 4

// `only_for` is a report's id, if the answer isn't for all of the question's reports.
pub data Draft { answer: Answer? = none, only_for: Text? = none }

// Until the person picks a level or a question, the page leads with the highest open one.
var picked_level: Level? = none
var picked_topic: Topic? = none

// A draft names its topic, so that it can't be confirmed for a question that has taken its place.
var drafted: (Topic, Draft)? = none

pub live level: Level = @picked_level
  else desk.all_questions.first_where(it => it.is_open())?.step.topic.level
  else :village

pub live at_level = desk.all_questions.filter(it => it.step.topic.level == @level)

pub live current: Question? = @at_level.first_where(it => @picked_topic == it.step.topic)
  else @at_level.first_where(it => it.is_open())

pub live draft = if @drafted is some((topic, kept)) and is_still_asked(topic, kept.only_for) {
  kept
} else {
  Draft {}
}

pub live ranked = if @current is some(question) {
  candidates.rank(desk.names, question)
} else {
  []
}

pub live shortlisted = min(@ranked.size, max(shortlist_size, @current?.step.contenders.size else 0))

// The likeliest places and all namesakes are offered, and so is one that was found by searching.
pub live offered = @ranked[..@shortlisted]
  + @ranked[@shortlisted..].filter(it => @draft.answer == answers.pick(desk.list.places[it.id]))

fn is_still_asked(topic: Topic, only_for: Text?) -> Bool {
  question = @current else return false
  question.step.topic == topic and question.reports.any(it => only_for is none or only_for == it.id)
}

// Each visit to the screen starts from the top again.
task forget_position {
  run while router.segments() != ["confirm"]

  show_level(none)
}

pub fn open_at(wanted: Level) -> Int {
  desk.all_questions.count(it => it.is_open() and it.step.topic.level == wanted)
}

pub fn show_level(wanted: Level?) {
  @picked_level = wanted
  @picked_topic = none
  @drafted = none
}

pub fn show_question(topic: Topic) {
  show_level(topic.level)
  @picked_topic = topic
}

pub fn go_to(topic: Topic) {
  show_question(topic)
  router.push("/confirm")
}

pub fn choose(answer: Answer?) { set_draft(Draft { ..@draft, answer }) }

pub fn choose_place(id: PlaceId) { choose(answers.pick(desk.list.places[id])) }

pub fn limit_to(only_for: Text?) { set_draft(Draft { ..@draft, only_for }) }

fn set_draft(take changed: Draft) {
  question = @current else return
  @drafted = (question.step.topic, changed)
}

pub fn confirm() {
  question = copy (@current else return)
  answer = copy (@draft.answer else return)
  var given = copy saved.given
  if @draft.only_for is some(report_id) {
    questions.answer_one(edit given, question, report_id, answer)
  } else {
    questions.answer_all(edit given, desk.names, question, answer)
  }

  saved.set_answers(given)
  move_on_from(question)
}

pub fn take_back(topic: Topic) {
  var given = copy saved.given
  questions.take_back(edit given, topic, desk.all_questions)
  saved.set_answers(given)
}

fn move_on_from(answered: Question) {
  topic = answered.step.topic
  follow_up = copy desk.all_questions.first_where(it => {
    it.is_open() and it.step.topic.report is not none and it.step.topic.for_every_report() == topic
  })

  if follow_up is some(question) {
    toasts.show(
      "“{answered.written()}” could still mean several places, so each report is asked about."
    )
    show_question(question.step.topic)
  } else {
    show_level(if open_at(topic.level) > 0 { @picked_level } else { none })
  }
}
