// One question: a name as it was written, and the places that it could stand for.
import widgets/combobox
import ../desk
import ../keys
import ../review
import ../rules/answers { Answer }
import ../rules/candidates { Candidate }
import ../rules/gazetteer { Level, PlaceId }
import ../rules/learned
import ../rules/matcher
import ../rules/questions { Question }
import ../saved
import ./correction { CorrectButton }
import ./names { Compared, path, row_label }

// The most rows that are drawn in a list that could have thousands.
const max_listed = 50

pub view QuestionCard(question: Question) {
  <form
    class="card stack question"
    aria-label="Question"
    on.submit={
      review.confirm()
      Window.focus("asked")
    }
  >
    <Narrowing level={question.step.topic.level} area={question.step.area}/>
    <hgroup>
      <h2 id="asked" tabindex="-1">
        "Which {question.step.topic.level.name} is "
        <bdi class="written">{question.written()}</bdi> "?"
      </h2>
      <p>{explain(question)}</p>
    </hgroup>
    if question.is_open() and question.step.contenders.is_empty() {
      <RuledOut question={question}/>
    }
    if question.step.topic.report is not none { <Taught question={question}/> }
    <div class="options" role="radiogroup" aria-label="Places">
      for at, candidate in review.offered {
        <PlaceOption number={at + 1} question={question} candidate={candidate}/>
      }
      <Option number={0} answer={:cannot_tell} label="Can’t tell">
        <span>
          if question.step.contenders.size > 1 {
            "Can’t tell which"
          } else {
            "Can’t tell, or it isn’t listed"
          } <small>{if_left(question)}</small>
        </span>
      </Option>
    </div>
    if review.ranked.size > review.shortlisted { <Search level={question.step.topic.level}/> }
    <div class="row">
      <button id="confirm" class="primary" disabled={review.draft.answer is none}>
        "Confirm answer"
      </button>
      if question.step.topic.report is none { <AppliesTo question={question}/> }
      if saved.given.has(question.step.topic) {
        <button type="button" class="ghost" on.click={review.take_back(question.step.topic)}>
          "Take back my answer"
        </button>
      }
      <small class="muted end wide-only">"Press a number, then " <kbd>"Enter"</kbd></small>
    </div>
    <ReportList question={question}/>
  </form>
}

view RuledOut(question: Question) {
  live outside = candidates.ruled_out(desk.names, question)

  first = @outside.first() else return

  <p class="alert">
    <span>
      "There’s a {desk.list.places[first].name} in {path(desk.list.places[first].parent)}"
      if desk.list.places[first].has_code(question.step.topic.spelling) { " with this code" }
      if @outside.size > 1 { ", and {@outside.size - 1} more elsewhere" }
      ". Nothing outside {path(question.step.area)} can be matched here, so if the team meant "
      "that one, correct the report below."
    </span>
  </p>
}

// A question for one report can't change what its spelling has been taught, which may be why it has
// these contenders.
view Taught(question: Question) {
  lesson =
    learned.lesson_for(desk.list, saved.given, question.step.topic.for_every_report()) else return

  <p class="alert">
    <span>
      "This spelling has been learned as {desk.list.places[lesson.place].name}. "
      <button type="button" class="link" on.click={saved.forget([lesson.topic])}>
        "Forget that"
      </button>
    </span>
  </p>
}

view Search(level: Level) {
  var typed = ""
  live found =
    review.ranked.map(it => it.id).filter(id => candidates.is_found_by(desk.names, id, @typed))

  <combobox.Combobox
    aria-label="Search the choices"
    placeholder="Search all {review.ranked.size.with_commas()} {level.name}s by name or code"
    mode={:auto_highlight}
    text={@typed}
    options={@found[..min(@found.size, max_listed)]}
    on.input={
      @typed = value
      // Enter in a search that finds nothing would otherwise confirm the earlier choice.
      review.choose(none)
    }
    on.pick={
      @typed = ""
      review.choose_place(value)
      Window.focus("confirm")
    }
  >
    view row(id) {
      place = desk.list.places[id]
      "{place.name} "
      <span class="code">{place.code.text}</span> <small class="muted">
        " {path(place.parent)}"
      </small>
    }
  </combobox.Combobox>
}

view AppliesTo(question: Question) {
  <select
    aria-label="Applies to"
    value={review.draft.only_for else ""}
    on.change={review.limit_to(if value == "" { none } else { value })}
  >
    <option value="">"For every report with this spelling"</option>
    for report in question.reports key report.id {
      <option value={report.id}>"Only for row {row_label(report)}, without learning it"</option>
    }
  </select>
}

view ReportList(question: Question) {
  <ul class="written-rows" aria-label="Reports with this name">
    for report in question.reports[..min(question.reports.size, max_listed)] key report.id {
      <li>
        <b>"Row {row_label(report)}"</b>
        <span>{report.row.cells.filter(cell => cell != "").join(" · ")}</span>
        <CorrectButton report={report}/>
      </li>
    }
    if question.reports.size > max_listed {
      <li>"and {question.reports.size - max_listed} more"</li>
    }
  </ul>
}

fn explain(question: Question) -> Text {
  step = question.step
  stake = "{question.households().with_noun("household", "households")} in {question.reports.size.with_noun("report", "reports")}."
  match step.verdict {
    :matched(id) =>
      "{stake} It’s matched to {desk.list.places[id].name}, {desk.list.places[id].code.text}."
    :open if step.contenders.size > 1 =>
      "{stake} {step.contenders.size} places go by this name, so each report is asked about."
    :open => "{stake} No {step.topic.level.name} here is spelled this way."
    :left | :blank => "{stake} You said that you can’t tell."
  }
}

fn if_left(question: Question) -> Text {
  area = matcher.resting_place(desk.list, question.step) else return "The households stay unplaced."
  "The households stay in {desk.list.places[area].name} {desk.list.level(area).name}."
}

// Shows how the levels above have cut down the choices.
view Narrowing(level: Level, area: PlaceId?) {
  <ol class="narrowing" aria-label="Choices">
    <li>"{desk.list.count(level).with_noun(level.name, "{level.name}s")} in all"</li>
    for above in Level.all {
      id = desk.list.enclosing(area, above) else continue
      <li>"{desk.list.choices(level, id).size.with_commas()} in {desk.list.places[id].name}"</li>
    }
  </ol>
}

view Option(number: Int, answer: Answer, label: Str, children: view()) {
  <label class="option">
    <input
      type="radio"
      id="option-{number}"
      name="answer"
      aria-label={label}
      checked={review.draft.answer == answer}
      on.change={review.choose(answer)}
    />
    children()
    if number <= keys.highest_number { <kbd class="wide-only">{number}</kbd> }
  </label>
}

view PlaceOption(number: Int, question: Question, candidate: Candidate) {
  live place = desk.list.places[candidate.id]
  live has_code = @place.has_code(question.step.topic.spelling)
  live support = candidates.supporting_names(desk.names, question, candidate.id)

  <Option number={number} answer={answers.pick(@place)} label="{@place.name}, {@place.code.text}">
    <span>
      <strong>
        if @has_code or candidate.likeness < candidates.plausible {
          {@place.name}
        } else {
          <Compared name={@place.name} other={question.written()}/>
        }
      </strong>
      <small>
        <span class="code">{@place.code.text}</span>
        if @place.parent is not none { " · {path(@place.parent)}" }
        if not @place.other_names.is_empty() { " · also called {@place.other_names.join(", ")}" }
      </small>
      if not @support.is_empty() {
        <small class="support">
          "Has {@support[..min(@support.size, 4)].join(", ")}, as reported"
        </small>
      }
    </span>
    <span class="likeness" class.is-faint={candidate.likeness < candidates.plausible}>
      if @has_code { "Same code" } else { "{candidate.likeness}% alike" }
    </span>
  </Option>
}
